// Measures the noise that a level has to stand clear of. That's the noise around one night, and
// never less than the logger's rounding. rise_noise.stet says why rises need another measure.
//
// It takes the readings as they were recorded, since removing glitches hides much of the noise but
// little of its effect on a night's fall.
import ./bends { Bend }
import ./probes { Probe, Reading, coarsest_rounding }

// Up to one reading in this many may be off the logger's steps.
const readings_per_stray = 20

// A logger's step shows at least this often. Any rarer one may be water.
const fewest_steps = 3

pub type LevelNoise { readings: [Reading], rounding: F64 }

pub fn LevelNoise.new(probe: Probe) -> LevelNoise {
  readings = probe.readings[..]

  // A logger that rounds adds this much, even where its readings hardly flicker.
  LevelNoise { readings, rounding: F64(logger_step(readings)) / 100.0 / (12.0).sqrt() }
}

// Returns what the logger rounds to, in hundredths of a point. The finest step is only the
// last resort, since a reading that was added by hand or averaged can fall between two values.
fn logger_step(readings: [Reading]) -> Int {
  var values = Map<Int, Int>(), steps = Map<Int, Int>()
  for index, reading in readings {
    values.increment(reading.moisture.units)
    step = (reading.moisture - readings[max(index - 1, 0)].moisture).units.abs()
    if step > 0 { steps.increment(step) }
  }

  fitting = steps.keys().filter(step => {
    step <= coarsest_rounding
      and steps[step] >= fewest_steps
      and (readings.size - most_in_step(values, step)) * readings_per_stray <= readings.size
  })

  fitting.max() else steps.keys().min() else 0
}

// Returns the most readings that are whole steps apart, given how many there are of each value.
fn most_in_step(values: Map<Int, Int>, step: Int) -> Int {
  var by_remainder = List.filled(step, 0)
  for value, count in values { by_remainder[value % step] += count }
  by_remainder.max() else panic("a step is more than 0")
}

// Returns a reading's standard deviation in points, going by how sharply the readings bend from one
// to the next. There have to be three readings within a day of `at`.
pub fn LevelNoise.around(self, at: Moment) -> F64 {
  first = @readings.partition_point(reading => reading.at < at - 24h)
  end = @readings.partition_point(reading => reading.at <= at + 24h)
  var sizes = List.filled_by(end - first - 2, index => Bend.at(@readings, first + index + 1).size())

  // The sharpest fifth may be glitches or water. In normal noise, the rest average 1.37 deviations.
  sizes.sort_by_int(size => size)
  gentle = sizes[..sizes.size - sizes.size / 5]
  max(F64(gentle.sum()) / F64(gentle.size) / 100.0 / 1.37, @rounding)
}
