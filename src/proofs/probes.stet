// Lemmas for the claims in probes.stet.
part of probes

pub proof fn mean_is_spanned(mean: Moisture, readings: [Reading]) {
  require readings.size > 0, is_mean(mean, readings)
  claim spans(readings, mean)

  sum_is_bounded(readings, mean.units + 1, mean.units - 1)
}

proof fn sum_is_bounded(readings: [Reading], least: Int, most: Int) {
  spec total = readings.sum(reading => reading.moisture.units)
  claim if every reading in readings { reading.moisture.units >= least } {
    total >= least * readings.size
  }

  claim if every reading in readings { reading.moisture.units <= most } {
    total <= most * readings.size
  }
}
