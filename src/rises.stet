// Finds the times when water arrived at a probe.
import ./probes { Depth, Points, Probe, Reading }

// The least gain that counts as a rise. A noisy probe's is above the `MinRise` that the user chose.
pub type Threshold = Points where 0 < it
pub type MinRise = Points where 0 < it <= 100

// A gain that takes longer than this to reach the threshold is drift.
const slowest_rise = 24h

// A gain that reaches the threshold this quickly is fresh water.
const steep_rise = 6h

// A climb may pause for as long as it has lasted, within these limits, and still be one rise.
const shortest_pause = 2h
const longest_pause = 6h

// A rest lasts at least `longest_pause`, but noise can put the next climb's foot an hour early.
const end_of_rest = 5h

// A fall that lasts this long ends a rise. A day's drinking takes no longer than `longest_day`.
const long_fall = 18h
const longest_day = 15h

pub data Rise {
  depth: Depth,
  // The water came after `before`, and by the time of `arrival`. A gap can put those hours apart.
  before: Moment,
  arrival: Reading,
  peak: Moment,
  gain: Points,
}

// The soil got wetter by the threshold or more, within a day.
pub spec fn is_gain(low: Reading, high: Reading, threshold: Threshold) -> Bool {
  low.at < high.at and high.at - low.at <= 24h and high.moisture - low.moisture >= threshold
}

// The rise's arrival is one of this probe's readings, and comes in the course of a gain.
pub spec fn Rise.is_real(self, probe: Probe, threshold: Threshold) -> Bool {
  @depth == probe.depth
    and @gain >= threshold
    and @before < @arrival.at <= @peak
    and probe.readings.has(@arrival)
    and any low in probe.readings {
      any high in probe.readings {
        is_gain(low, high, threshold) and low.at <= @before and @arrival.at <= high.at <= @peak
      }
    }
}

// The probe's own readings, glitches and all, gained the threshold. That was within a day that
// takes in the rise's arrival, give or take the 8 readings that removing glitches can look at.
pub spec fn Rise.was_recorded_by(self, probe: Probe, threshold: Threshold) -> Bool {
  @depth == probe.depth and any last, high in probe.readings {
    any first, low in probe.readings {
      low.at <= @before
        and @arrival.at <= high.at
        and high.at - low.at <= 24h
        and probes.gains_near(probe.readings, first, last, threshold)
    }
  }
}

pub spec fn Rise.overlaps(self, from: Moment, until: Moment) -> Bool {
  @before < until and from < @peak
}

// Each gain overlaps one of the probe's rises. Several gains may share one.
pub spec fn miss_no_gain(rises: [Rise], probe: Probe, threshold: Threshold) -> Bool {
  every low in probe.readings {
    every high in probe.readings {
      if is_gain(low, high, threshold) {
        any rise in rises { rise.depth == probe.depth and rise.overlaps(low.at, high.at) }
      }
    }
  }
}

pub spec fn are_apart(rises: [Rise]) -> Bool {
  every later in 0..rises.size {
    every earlier in 0..later { rises[earlier].peak <= rises[later].before }
  }
}

pub fn find(probe: Probe, threshold: Threshold) -> List<Rise> {
  proved require probes.is_chronological(probe.readings)

  // No rise is made up, and none is missed.
  claim every rise in result { rise.is_real(probe, threshold) }
  claim miss_no_gain(result, probe, threshold)

  // The rises are in time order and don't overlap, so no climb is counted twice.
  claim are_apart(result)

  readings = probe.readings[..]

  // `low` is the driest reading from `earliest` on. It's only searched for when it gets too old.
  var found = List<Rise>(), earliest = 0, low = 0, now = 0
  var last_peak: Size? = none
  while now < readings.size {
    invariant 0 <= earliest <= now and 0 <= low <= now <= readings.size
    invariant every rise in found { rise.is_real(probe, threshold) }
    invariant every rise in found { earliest < now and rise.peak <= readings[earliest].at }

    // Unless it's too old, `low` is the driest reading that could start a rise.
    invariant if low >= earliest {
      every i in earliest..now { low < now and readings[low].moisture <= readings[i].moisture }
    }

    invariant every i in 0..earliest { is_settled(readings, i, now, found) }

    // No gain that has ended so far was missed.
    invariant every j in 0..now {
      every i in 0..j {
        if is_gain(readings[i], readings[j], threshold) {
          any rise in found { rise.overlaps(readings[i].at, readings[j].at) }
        }
      }
    }

    while readings[now].at - readings[earliest].at > slowest_rise { earliest += 1 }
    if low < earliest { low = earliest + driest(readings[earliest..now + 1]) }
    if readings[now].moisture <= readings[low].moisture { low = now }

    // A gain that ends now either starts no lower than `low`, or overlaps the last rise.
    prove every i in earliest..now { readings[low].moisture <= readings[i].moisture }

    // One that starts before `earliest` isn't too old, so the last rise peaked in the course of it.
    prove every i in 0..earliest {
      if is_gain(readings[i], readings[now], threshold) {
        found.size > 0 and found[found.size - 1].overlaps(readings[i].at, readings[now].at)
      }
    }

    if readings[now].moisture - readings[low].moisture >= threshold {
      whole = Climb(readings, low, now, threshold)
      climb = whole.after_rest(readings, threshold) else whole
      peak = climb.peak
      prove climb.is_in(readings, threshold) and low <= climb.low < now <= climb.high
      prove is_gain(readings[climb.low], readings[climb.high], threshold)
      if last_peak is some(previous)
          and creeps_on_from(readings[previous], readings[low..peak + 1], threshold)
          and not has_long_fall(readings[previous..climb.high]) {
        edit rise = found[found.size - 1]
        rise.peak = readings[peak].at
        rise.gain += readings[peak].moisture - readings[previous].moisture
      } else {
        found.push(Rise {
          depth: probe.depth,
          // After a rest, the gain that ends now may be over before the climb is plain to see.
          before: readings[min(climb.foot, now - 1)].at,
          arrival: readings[climb.foot + 1],
          peak: readings[peak].at,
          gain: readings[peak].moisture - readings[climb.low].moisture,
        })
      }

      last_peak = peak
      earliest = peak
      now = peak
    }

    now += 1
  }

  found
}

// A reading can't start a new rise if it's over a day old, or if a rise has peaked since.
spec fn is_settled(readings: [Reading], index: Int, now: Int, found: [Rise]) -> Bool {
  if 0 <= index <= now < readings.size {
    readings[now].at - readings[index].at > 24h
      or (found.size > 0 and readings[index].at < found[found.size - 1].peak)
  }
}

// Positions in a trace. It gains the threshold from `low` to `high`, and turns upward at `foot`.
data Climb { low: Size, foot: Size, high: Size, peak: Size }

spec fn Climb.is_in(self, readings: [Reading], threshold: Threshold) -> Bool {
  @low <= @foot < @high <= @peak < readings.size
    and readings[@high].at - readings[@low].at <= 24h
    and readings[@high].moisture - readings[@low].moisture >= threshold
    and readings[@peak].moisture >= readings[@high].moisture
}

fn Climb.new(readings: [Reading], low: Size, high: Size, threshold: Threshold) -> Climb {
  claim result.low == low and result.high == high
  claim low <= result.foot < high <= result.peak < readings.size
  claim readings[result.peak].moisture >= readings[high].moisture

  foot = low + foot_of_climb(readings[low..high + 1], threshold)
  peak = high + top_of_climb(readings[high..], readings[foot].at, threshold)
  Climb { low, foot, high, peak }
}

// A gain that's too small for a rise can help later water to the threshold. Returns the later
// water's own climb, if the trace rested between the two, and that climb is a rise by itself.
fn Climb.after_rest(self, readings: [Reading], threshold: Threshold) -> Climb? {
  proved require probes.is_chronological(readings)
  claim if result is some(later) {
    later.is_in(readings, threshold) and @foot < later.low < @high <= later.high
  }

  rest = try last_rest(readings, @foot + 1, @high, threshold)
  later = try first_climb(readings, rest, @high, threshold)
  if later.foot >= @peak { return none }

  // Noise can make one slow climb seem to rest. At the end of a real rest the trace gains less than
  // it did before, noise and all, and at under a third of the later climb's pace.
  turned = readings[later.foot].at
  first = readings.partition_point(reading => reading.at < turned - end_of_rest)
  if first <= @foot { return none }
  at_rest = largest_gain(readings[first..later.foot + 1])
  lasted = readings[later.high].at - turned
  is_real = at_rest < largest_gain(readings[@foot..first + 1])
    and lasted * at_rest.units * 3 < end_of_rest * threshold.units
  if is_real { later } else { none }
}

fn largest_gain(readings: [Reading]) -> Points {
  var lowest = readings[0].moisture, largest: Points = 0
  for reading in readings {
    lowest = min(lowest, reading.moisture)
    largest = max(largest, reading.moisture - lowest)
  }

  largest
}

// Returns the last position in first..end from which the trace takes no step up for 6 hours.
fn last_rest(readings: [Reading], first: Size, end: Size, threshold: Threshold) -> Size? {
  claim if result is some(start) { first <= start < end }

  for start in reverse first..end {
    for reading in readings[start..] {
      if is_step(readings[start], reading, threshold) { break }
      if reading.at - readings[start].at >= longest_pause { return start }
    }
  }

  none
}

// Returns the first climb that gains the threshold within a day, from a reading in first..end.
fn first_climb(readings: [Reading], first: Size, end: Size, threshold: Threshold) -> Climb? {
  proved require probes.is_chronological(readings)
  claim if result is some(climb) {
    climb.is_in(readings, threshold) and first <= climb.low < end <= climb.high
  }

  var earliest = first
  for high in end..readings.size {
    while earliest < end and readings[high].at - readings[earliest].at > slowest_rise {
      earliest += 1
    }

    if earliest >= end { break }
    low = earliest + driest(readings[earliest..end])
    if readings[high].moisture - readings[low].moisture >= threshold {
      return Climb(readings, low, high, threshold)
    }
  }

  none
}

fn is_step(from: Reading, to: Reading, threshold: Threshold) -> Bool {
  (to.moisture - from.moisture) * 4 >= threshold
}

// Noise and daytime uptake can interrupt the slow tail of a climb. What follows is the same rise if
// it picks up soon, near where the last one left off, and is never steep.
fn creeps_on_from(peak: Reading, climb: [Reading], threshold: Threshold) -> Bool {
  claim if result {
    climb.size > 0 and peak.moisture - climb[0].moisture < threshold
  }

  if climb[0].at - peak.at > slowest_rise { return false }
  if peak.moisture - climb[0].moisture >= threshold { return false }
  var earlier = 0
  for index, reading in climb {
    while earlier < index - 1 and reading.at - climb[earlier].at > steep_rise { earlier += 1 }
    if reading.moisture - climb[earlier].moisture >= threshold { return false }
  }

  true
}

// Returns true if the trace's deepest fall lasts 18 hours. Noise and removing glitches blur its
// ends, so the readings that are level with them count. But it has to outlast a day's drinking
// without those, since that may have a still night on either side.
fn has_long_fall(readings: [Reading]) -> Bool {
  (top, bottom) = deepest_fall(readings)
  blur = largest_gain(readings[top..bottom + 1]).div(3, :down)
  at_top = readings[..bottom + 1].filter(one => one.moisture >= readings[top].moisture - blur)
  at_bottom = readings[top..].filter(one => one.moisture <= readings[bottom].moisture + blur)
  at_bottom[at_bottom.size - 1].at - at_top[0].at >= long_fall
    and at_bottom[0].at - at_top[at_top.size - 1].at >= longest_day
}

fn deepest_fall(readings: [Reading]) -> (Size, Size) {
  var wettest = 0, top = 0, bottom = 0
  for index, reading in readings {
    if reading.moisture > readings[wettest].moisture { wettest = index }
    depth = readings[top].moisture - readings[bottom].moisture
    if readings[wettest].moisture - reading.moisture > depth { (top, bottom) = (wettest, index) }
  }

  (top, bottom)
}

fn driest(readings: [Reading]) -> Size {
  claim result < readings.size
    and every other in readings { readings[result].moisture <= other.moisture }

  readings.find_min_by(reading => reading.moisture) else panic("there's at least one reading")
}

// Returns where the trace turned upward, given readings that end as they reach the threshold. The
// driest of them won't do, since noise can put that hours too early. So this looks for where the
// trace began to climb at a quarter of its final speed.
fn foot_of_climb(readings: [Reading], threshold: Threshold) -> Size {
  claim result < readings.size - 1

  last = readings[readings.size - 1]
  halfway = readings.find_last_where(reading => (last.moisture - reading.moisture) * 2 >= threshold)
    else panic("the first reading is a whole threshold below the last")

  // Water that came in a gap is taken to have come quickly, or its foot would be lost in the noise.
  unrecorded = max(readings[halfway + 1].at - readings[halfway].at - probes.longest_interval, 0s)
  speed = F64(last.moisture - readings[halfway].moisture)
    / (last.at - readings[halfway].at - unrecorded).float_seconds()
  readings[..halfway + 1].find_min_by(reading => {
    F64(reading.moisture) + speed / 4.0 * (last.at - reading.at).float_seconds()
  }) else panic("there's at least one reading")
}

// Follows a climb until the trace falls back or stalls, and returns where it was highest.
fn top_of_climb(readings: [Reading], began: Moment, threshold: Threshold) -> Size {
  claim result < readings.size and readings[result].moisture >= readings[0].moisture

  var top = 0, last_step = readings[0]
  for index, reading in readings {
    pause = min(max(last_step.at - began, shortest_pause), longest_pause)
    has_stepped = is_step(last_step, reading, threshold)

    // A trace that goes into a gap climbing, and comes out higher, wasn't seen to pause.
    previous = readings[max(index - 1, 0)]
    climbed_unseen = has_stepped
      and previous.at - last_step.at <= probes.longest_interval
      and probes.longest_interval < reading.at - previous.at <= slowest_rise
    has_stalled = reading.at - last_step.at > pause and not climbed_unseen
    has_fallen = (readings[top].moisture - reading.moisture) * 2 >= threshold
    if has_stalled or has_fallen { break }
    if reading.moisture > readings[top].moisture { top = index }
    if has_stepped { last_step = reading }
  }

  top
}
