// Lemmas for the claims in survey.stet.
part of survey

proof fn no_rise_means_no_gain(
  spell: Spell,
  found: [Rise],
  probe: Probe,
  log: [Watering],
  threshold: Threshold,
) {
  require spell.lies_between(found, probe.readings, log),
    rises.miss_no_gain(found, probe, threshold)
  claim is_drying_spell(spell, probe, log, threshold)
}

proof fn revealed_levels_keep_to_the_trace(layer: Layer, log: [Watering]) {
  require layer.reveals_its_levels(log)
  claim layer.keeps_to_its_trace()

  prove every spell: Spell {
    if is_drying_spell(spell, layer.probe, log, layer.least_rise) {
      spell.keeps_to(layer.probe.readings)
    }
  } by {
    prove every end in 0..=layer.probe.readings.size {
      every first in 0..=end {
        if spell.is_measured_from(layer.probe.readings[first..end], log) {
          spell.keeps_to(layer.probe.readings)
        }
      }
    } by {
      spells.spell_keeps_to_its_readings(spell, layer.probe.readings[first..end], log)
    }
  }
}
