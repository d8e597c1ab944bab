// Measures the drying spells between a probe's rises. Vines don't drink in the dark, so a fall by
// night is drainage, and any faster fall by day is uptake.
part proofs/spells

import ./gaps
import ./level_noise { LevelNoise }
import ./probes { Moisture, Points, Reading }
import ./rises { Rise, are_apart }
import ./traces { Trace }
import ./waterings { Watering }

// From 22:00 to 05:00.
pub const nightfall = 22
pub const daybreak = 5
pub const night_length = 7h
const shortest_night = 3h

// A night drains if it falls by the first of these, and is still if it falls by at most the second.
pub const least_draining_fall: Points = 0.35
pub const most_still_fall: Points = 0.15

// A probe may creep up by less than this in a still night, as water evens out around the roots.
const creep_limit: Points = 0.35

// In standard errors, how far a night's fall has to be above another's, or above 0, to be faster.
const errors_to_be_faster = 2.0

// In standard errors, the fall that a night's own unevenness could explain.
const errors_of_doubt = 6.0

pub data Night {
  // Consecutive nights have consecutive numbers.
  number: Int,
  mean: Reading,
  last: Moisture,
  // These are scaled to a whole night. `doubt` is the largest fall that the night's own unevenness
  // could explain, and `error` is the standard error that the probe's noise gives the fall.
  fall: Points,
  doubt: Points,
  error: F64,
}

pub fn Night.is_draining(self) -> Bool { @fall >= least_draining_fall and @fall > @doubt }
pub fn Night.is_still(self) -> Bool { -creep_limit < @fall <= most_still_fall }

fn Night.is_clearly_faster_than(self, other: Night) -> Bool {
  F64(@fall - other.fall) > errors_to_be_faster * @error.hypot(other.error)
}

// A day's moistures are those of the nights on either side of it. `error` is the uptake's
// standard error. Nearly all of that comes from scaling up the nights' seepage.
pub data Day {
  noon: Moment,
  night_before: Night,
  start: Moisture,
  end: Moisture,
  uptake: Points,
  doubt: Points,
  error: F64,
}

pub data Spell { nights: List<Night>, days: List<Day> }

// The spell's nights and days were measured from a run of the readings that has no rise in it.
pub spec fn Spell.lies_between(self, rises: [Rise], readings: [Reading], log: [Watering]) -> Bool {
  any end in 0..=readings.size {
    any first in 0..=end {
      @is_measured_from(readings[first..end], log) and has_no_rise(readings[first..end], rises)
    }
  }
}

pub spec fn has_no_rise(readings: [Reading], rises: [Rise]) -> Bool {
  every rise in rises {
    (every reading in readings { reading.at <= rise.before })
      or every reading in readings { rise.peak <= reading.at }
  }
}

pub spec fn Spell.is_measured_from(self, readings: [Reading], log: [Watering]) -> Bool {
  (every night in @nights {
    night.is_measured_from(readings_of_night(readings, night.number), log)
  })
    and every day in @days {
      any index in 1..@nights.size { day.is_between(@nights[index - 1], @nights[index], log) }
    }
}

spec fn readings_of_night(readings: [Reading], number: Int) -> [Reading] {
  readings.filter(reading => is_in_night(reading.at, number))
}

// Night 0 ends on the first morning of 1970.
spec fn is_in_night(at: Moment, number: Int) -> Bool {
  -2 * 3600 <= at.seconds() - number * 86_400 < 5 * 3600
}

// The readings cover 3 hours, with no gap and no logged water, and the night's figures are theirs.
spec fn Night.is_measured_from(self, readings: [Reading], log: [Watering]) -> Bool {
  first = readings.first() else return false
  last = readings[readings.size - 1]
  last.at - first.at >= 3h
    and gaps.has_no_gap(readings)
    and is_unwatered(log, first.at, last.at)
    and @last == last.moisture
    and first.at <= @mean.at <= last.at
    and probes.is_mean(@mean.moisture, readings)
    and fit_line(readings) returns _
    and @fall == fit_line(readings).fall
}

// The vines drank no more than the soil lost from one night to the next, with no logged water.
spec fn Day.is_between(self, before: Night, after: Night, log: [Watering]) -> Bool {
  after.number == before.number + 1
    and is_unwatered(log, before.mean.at, after.mean.at)
    and @start == before.mean.moisture
    and @end == after.mean.moisture
    and @uptake <= @start - @end
}

spec fn is_unwatered(log: [Watering], from: Moment, until: Moment) -> Bool {
  every watering in log { watering.end < from or until < watering.start }
}

pub fn between(rises: [Rise], trace: Trace, noise: LevelNoise, log: [Watering]) -> List<Spell> {
  proved require probes.is_chronological(trace.readings)
  proved require are_apart(rises), every rise in rises { rise.before < rise.peak }
  claim every spell in result { spell.lies_between(rises, trace.readings, log) }

  var found = List<Spell>(), rest = trace.readings[..]
  for done, rise in rises {
    // `rest` is always the end of the trace's readings.
    invariant rest.size <= trace.readings.size
      and identical(rest, trace.readings[trace.readings.size - rest.size..])
    invariant every earlier in rises[..done] {
      every reading in rest { earlier.peak <= reading.at }
    }

    invariant every spell in found { spell.lies_between(rises, trace.readings, log) }

    spec first = trace.readings.size - rest.size
    drying = rest[..rest.partition_point(reading => reading.at <= rise.before)]
    prove identical(drying, trace.readings[first..first + drying.size])
      and has_no_rise(drying, rises)
    found.push(measure(drying, noise, log))
    rest = rest[rest.partition_point(reading => reading.at < rise.peak)..]
  }

  found.push(measure(rest, noise, log))
  found
}

fn measure(readings: [Reading], noise: LevelNoise, log: [Watering]) -> Spell {
  proved require probes.is_chronological(readings)
  claim result.is_measured_from(readings, log)

  dark = readings.filter(reading => is_dark(reading.at))
  proof filter_is_chronological(readings, reading => is_dark(reading.at))
  proof runs_are_whole_nights(dark)
  var nights = List<Night>()
  for night in dark.chunks_by(reading => night_number(reading.at)) {
    invariant every done in nights {
      done.is_measured_from(readings_of_night(readings, done.number), log)
    }

    spec number = night_number(night[0].at)
    proof dark_readings_by_number(readings, number)
    proof filter_is_chronological(dark, reading => night_number(reading.at) == number)
    prove identical(night, readings_of_night(readings, number))
    (from, until) = (night[0].at, night[night.size - 1].at)
    is_recorded = until - from >= shortest_night and gaps.stretches(night).size == 1
    if is_recorded and not was_watered(log, from, until) {
      nights.push(measure_night(night, noise))
    }
  }

  var days = List<Day>()
  fastest = fastest_drainage(nights)
  tail = nights[fastest..]
  for index in 1..tail.size {
    if day_before(tail, index, log) is some(day) { days.push(day) }
  }

  // The full level is read from a spell's first night, which noise alone mustn't get to choose.
  has_sped_up = fastest > 0 and nights[fastest].is_clearly_faster_than(nights[0])
  Spell { nights: if has_sped_up { tail } else { nights }, days }
}

// A slow wetting front can take a night or two to drain at its fastest. Until then, the days lose
// more to drainage than the nights show, and that would pass for brisk uptake.
fn fastest_drainage(nights: [Night]) -> Size {
  claim result <= nights.size

  index = nights.first_items(3).find_max_by(night => night.fall) else return 0
  if F64(nights[index].fall) > errors_to_be_faster * nights[index].error { index } else { 0 }
}

// Returns none if uptake can't be told apart from other comings and goings of water.
fn day_before(nights: [Night], index: Int, log: [Watering]) -> Day? {
  claim if result is some(day) { day.is_between(nights[index - 1], nights[index], log) }

  (before, after) = (nights[index - 1], nights[index])
  if after.number != before.number + 1 or before.is_draining() or after.is_draining() {
    return none
  }

  if was_watered(log, before.mean.at, after.mean.at) { return none }

  // Whatever still seeps away by night does so by day too.
  elapsed = after.mean.at - before.mean.at
  nightly_seepage = usual_fall(nights, index)
  seepage = max(points(nightly_seepage * elapsed.float_seconds() / night_length.float_seconds()), 0)
  nightly_error = before.error.hypot(after.error) / 2.0
  Day {
    noon: before.mean.at + elapsed / 2,
    night_before: before,
    start: before.mean.moisture,
    end: after.mean.moisture,
    uptake: before.mean.moisture - after.mean.moisture - seepage,
    doubt: max(before.doubt, after.doubt),
    error: nightly_error * elapsed.float_seconds() / night_length.float_seconds(),
  }
}

// One night's fall is too noisy to scale up to a day, so this takes the median of as many as three
// on each side. Having the same number on each side keeps it true to drainage that's tailing off.
fn usual_fall(nights: [Night], index: Int) -> F64 {
  var reach = 1
  while reach < min(3, min(index, nights.size - index))
      and not follows_outage(nights, index - reach)
      and not follows_outage(nights, index + reach) {
    reach += 1
  }

  nearby = nights[index - reach..index + reach].map(night => night.fall).sorted()
  F64(nearby[reach - 1] + nearby[reach]) / 2.0
}

// Nights on one side of an outage say nothing of the seepage on the other, unless it took only one
// night, and no water came in it.
fn follows_outage(nights: [Night], index: Int) -> Bool {
  (before, after) = (nights[index - 1], nights[index])
  missing = after.number - before.number - 1
  missing > 1 or (missing == 1 and after.mean.moisture > before.mean.moisture)
}

fn is_dark(at: Moment) -> Bool {
  hour = at.seconds().floor_mod(24h.seconds()) / 1h.seconds()
  hour >= nightfall or hour < daybreak
}

fn night_number(at: Moment) -> Int { (at + 12h).seconds().floor_div(24h.seconds()) }

// Even water that's too little to make a rise can hide a fall.
fn was_watered(log: [Watering], from: Moment, until: Moment) -> Bool {
  log.any(watering => watering.start <= until and from <= watering.end)
}

fn measure_night(readings: [Reading], noise: LevelNoise) -> Night {
  proved require probes.is_chronological(readings)
  claim readings[0].at <= result.mean.at <= readings[readings.size - 1].at
  claim result.number == night_number(readings[0].at)
  claim result.last == readings[readings.size - 1].moisture
    and probes.is_mean(result.mean.moisture, readings)
  claim fit_line(readings) returns _ and result.fall == fit_line(readings).fall

  (mean, line) = (probes.average(readings), fit_line(readings))
  Night {
    number: night_number(readings[0].at),
    mean,
    last: readings[readings.size - 1].moisture,
    fall: line.fall,
    doubt: line.doubt,
    error: noise.around(mean.at) / line.spread.sqrt(),
  }
}

// `spread` is the sum of the readings' squared distances from their mean time, in nights.
data Line { fall: Points, doubt: Points, spread: F64 }

// This is by least squares.
fn fit_line(readings: [Reading]) -> Line {
  mean = probes.average(readings)
  offsets = readings.map(reading => {
    nights = (reading.at - mean.at).float_seconds() / night_length.float_seconds()
    (nights, F64(reading.moisture - mean.moisture))
  })

  spread = offsets.sum(((x, _)) => x * x)
  slope = offsets.sum(((x, y)) => x * y) / spread
  variance = offsets.sum(((x, y)) => (y - slope * x).powi(2)) / F64(readings.size - 2)
  Line { fall: points(-slope), doubt: points(errors_of_doubt * (variance / spread).sqrt()), spread }
}

fn points(value: F64) -> Points {
  Points.from_float(value, :half_even) else panic("a fit to hours of readings is finite")
}
