// Lemmas for the claims in survey.stet.
part of survey

proof fn no_rise_means_no_gain(
  spell: Spell,
  found: [Rise],
  trace: Trace,
  log: [Watering],
  least_rise: LeastRise,
) {
  require spell.lies_between(found, trace.readings, log),
    rises.miss_no_gain(found, trace, least_rise)
  claim is_drying_spell(spell, trace, log, least_rise)
}

proof fn revealed_levels_keep_to_the_trace(layer: Layer, log: [Watering]) {
  require layer.reveals_its_levels(log)
  claim layer.keeps_to_its_trace()

  prove every spell: Spell {
    if is_drying_spell(spell, layer.trace, log, layer.least_rise) {
      spell.keeps_to(layer.trace.readings)
    }
  } by {
    prove every end in 0..=layer.trace.readings.size {
      every first in 0..=end {
        if spell.is_measured_from(layer.trace.readings[first..end], log) {
          spell.keeps_to(layer.trace.readings)
        }
      }
    } by {
      spells.spell_keeps_to_its_readings(spell, layer.trace.readings[first..end], log)
    }
  }
}
