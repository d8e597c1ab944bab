// Measures a probe's noise. That takes the readings as they were recorded, since removing spikes
// hides much of the noise but little of its effect on a night's fall.
import ./probes { Probe, Reading }

pub type Noise { readings: [Reading], rounding: F64 }

pub fn Noise.new(recorded: Probe) -> Noise {
  readings = recorded.readings[..]
  var finest: Int? = none
  for index in 1..readings.size {
    step = (readings[index].moisture - readings[index - 1].moisture).units.abs()
    if step > 0 { finest = min(finest else step, step) }
  }

  // A logger that rounds adds this much, even where its readings hardly flicker.
  Noise { readings, rounding: F64(finest else 0) / 100.0 / (12.0).sqrt() }
}

// Returns a reading's standard deviation in points, going by how sharply the trace bends from one
// reading to the next. There have to be three readings within a day of `at`.
pub fn Noise.around(self, at: Moment) -> F64 {
  first = @readings.partition_point(reading => reading.at < at - 24h)
  end = @readings.partition_point(reading => reading.at <= at + 24h)
  var bends = List.filled_by(end - first - 2, index => {
    three = @readings[first + index..]
    (three[0].moisture - three[1].moisture * 2 + three[2].moisture).units.abs()
  })

  // The sharpest fifth may be glitches or water. In normal noise, the rest average 1.37 deviations.
  bends.sort_by_int(bend => bend)
  gentle = bends[..bends.size - bends.size / 5]
  max(F64(gentle.sum()) / F64(gentle.size) / 100.0 / 1.37, @rounding)
}
