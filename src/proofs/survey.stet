// Lemmas for the claims in survey.stet.
part of survey

proof fn real_rise_was_recorded(rise: Rise, smooth: Probe, recorded: Probe, threshold: Threshold) {
  require probes.is_chronological(recorded.readings), smooth.is_smoothed_from(recorded)
  require rise.is_real(smooth, threshold)
  claim rise.was_recorded_by(recorded, threshold)

  prove every last, high in smooth.readings {
    every first, low in smooth.readings {
      if rises.is_gain(low, high, threshold) {
        first < last and probes.gains_near(recorded.readings, first, last, threshold)
      }
    }
  }
}

proof fn no_rise_repeats(ordered: [Rise], rise: Rise) {
  require fronts.are_in_order(ordered)
  claim fronts.copies(ordered, rise) <= 1
}

proof fn no_rise_means_no_gain(
  spell: Spell,
  found: [Rise],
  probe: Probe,
  log: [Watering],
  threshold: Threshold,
) {
  require spell.lies_between(found, probe.readings, log),
    rises.miss_no_gain(found, probe, threshold)
  claim is_drying_spell(spell, probe, log, threshold)

  prove every end in 0..=probe.readings.size {
    every first in 0..=end {
      run = probe.readings[first..end]
      if spells.has_no_rise(run, found) { has_no_gain(run, threshold) }
    }
  }
}

proof fn revealed_levels_keep_to_the_trace(layer: Layer, log: [Watering], threshold: Threshold) {
  require layer.reveals_its_levels(log, threshold)
  claim layer.keeps_to_its_trace()

  prove every spell: Spell {
    if is_drying_spell(spell, layer.probe, log, threshold) { spell.keeps_to(layer.probe.readings) }
  } by {
    prove every end in 0..=layer.probe.readings.size {
      every first in 0..=end {
        if spell.is_measured_from(layer.probe.readings[first..end], log) {
          spell.keeps_to(layer.probe.readings)
        }
      }
    } by {
      spells.spell_keeps_to_its_readings(spell, layer.probe.readings[first..end], log)
    }
  }
}
