// Lemmas for the claims in survey.stet.
part of survey

proof fn real_rise_was_recorded(rise: Rise, smooth: Probe, recorded: Probe, threshold: Threshold) {
  require probes.is_chronological(recorded.readings), smooth.is_smoothed_from(recorded)
  require rise.is_real(smooth, threshold)
  claim rise.was_recorded_by(recorded, threshold)

  prove every last, high in smooth.readings {
    every first, low in smooth.readings {
      if rises.is_gain(low, high, threshold) {
        first < last and probes.gains_near(recorded.readings, first, last, threshold)
      }
    }
  }
}

proof fn no_rise_repeats(ordered: [Rise], rise: Rise) {
  require fronts.are_in_order(ordered)
  claim fronts.copies(ordered, rise) <= 1
}
