// Measures the drying spells between a probe's rises. Vines don't drink in the dark, so a fall by
// night is drainage, and any faster fall by day is uptake.
import time
import ./noise { Noise }
import ./probes { Moisture, Points, Probe, Reading }
import ./rises { Rise }
import ./waterings { Watering }

// From 22:00 to 05:00.
pub const nightfall = 22
pub const daybreak = 5
const night_length = 7h
const shortest_night = 3h

pub data Night {
  // Consecutive nights have consecutive numbers.
  number: Int,
  mean: Reading,
  last: Moisture,
  // These are scaled to a whole night. `doubt` is the largest fall that the night's own unevenness
  // could explain, and `error` is the standard error that the probe's noise gives the fall.
  fall: Points,
  doubt: Points,
  error: F64,
}

pub fn Night.is_draining(self) -> Bool { @fall >= 0.35 and @fall > @doubt }

// A probe may creep up a little in the dark, as water evens out around the roots.
pub fn Night.is_still(self) -> Bool { -0.35 < @fall <= 0.15 }

// A day's moistures are those of the nights on either side of it. `error` is the uptake's
// standard error. Nearly all of that comes from scaling up the nights' seepage.
pub data Day {
  noon: Moment,
  start: Moisture,
  end: Moisture,
  uptake: Points,
  doubt: Points,
  error: F64,
}

pub data Spell { nights: List<Night>, days: List<Day> }

pub fn between(rises: [Rise], probe: Probe, noise: Noise, log: [Watering]) -> List<Spell> {
  var found = List<Spell>(), rest = probe.readings[..]
  for rise in rises {
    drying = rest[..rest.partition_point(reading => reading.at <= rise.before)]
    found.push(measure(drying, noise, log))
    rest = rest[rest.partition_point(reading => reading.at < rise.peak)..]
  }

  found.push(measure(rest, noise, log))
  found
}

fn measure(readings: [Reading], noise: Noise, log: [Watering]) -> Spell {
  dark = readings.filter(reading => not (daybreak <= time.time_of_day(reading.at).hour < nightfall))
  var nights = List<Night>()
  for night in dark.chunks_by(reading => night_number(reading.at)) {
    (from, until) = (night[0].at, night[night.size - 1].at)
    is_recorded = until - from >= shortest_night and probes.stretches(night).size == 1
    if is_recorded and not was_watered(log, from, until) {
      nights.push(measure_night(night, noise))
    }
  }

  var days = List<Day>()
  for index in 1..nights.size {
    if day_before(nights, index, log) is some(day) { days.push(day) }
  }

  Spell { nights, days }
}

// Returns none if uptake can't be told apart from other comings and goings of water.
fn day_before(nights: [Night], index: Int, log: [Watering]) -> Day? {
  (before, after) = (nights[index - 1], nights[index])
  if after.number != before.number + 1 or before.is_draining() or after.is_draining() {
    return none
  }

  if was_watered(log, before.mean.at, after.mean.at) { return none }

  // Whatever still seeps away by night does so by day too.
  elapsed = after.mean.at - before.mean.at
  nightly_seepage = max(usual_fall(nights, index), 0.0)
  seepage = points(nightly_seepage * elapsed.float_seconds() / night_length.float_seconds())
  nightly_error = before.error.hypot(after.error) / 2.0
  Day {
    noon: before.mean.at + elapsed / 2,
    start: before.mean.moisture,
    end: after.mean.moisture,
    uptake: before.mean.moisture - after.mean.moisture - seepage,
    doubt: max(before.doubt, after.doubt),
    error: nightly_error * elapsed.float_seconds() / night_length.float_seconds(),
  }
}

// One night's fall is too noisy to scale up to a day, so this takes the median of as many as three
// on each side. Having the same number on each side keeps it true to drainage that's tailing off.
fn usual_fall(nights: [Night], index: Int) -> F64 {
  reach = min(3, min(index, nights.size - index))
  nearby = nights[index - reach..index + reach].map(night => night.fall).sorted()
  F64(nearby[reach - 1] + nearby[reach]) / 2.0
}

fn night_number(at: Moment) -> Int { (at + 12h).seconds().floor_div(24h.seconds()) }

// Even water that's too little to make a rise can hide a fall.
fn was_watered(log: [Watering], from: Moment, until: Moment) -> Bool {
  log.any(watering => watering.start <= until and from <= watering.end)
}

// Fits a line to the readings by least squares.
fn measure_night(readings: [Reading], noise: Noise) -> Night {
  mean = probes.average(readings)
  offsets = readings.map(reading => {
    nights = (reading.at - mean.at).float_seconds() / night_length.float_seconds()
    (nights, F64(reading.moisture - mean.moisture))
  })

  spread = offsets.sum(((x, _)) => x * x)
  slope = offsets.sum(((x, y)) => x * y) / spread
  variance = offsets.sum(((x, y)) => (y - slope * x).powi(2)) / F64(readings.size - 2)
  Night {
    number: night_number(mean.at),
    mean,
    last: readings[readings.size - 1].moisture,
    fall: points(-slope),
    doubt: points(6.0 * (variance / spread).sqrt()),
    error: noise.around(mean.at) / spread.sqrt(),
  }
}

fn points(value: F64) -> Points {
  Points.from_float(value, :half_even) else panic("a fit to hours of readings is finite")
}
