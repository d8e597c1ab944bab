// Decides where one rise ends and the next begins. `next_climb` takes each step in turn, and the
// rest of this file follows its order.
part of rises

// A gain that takes longer than this to reach the least rise is drift.
const slowest_rise = 24h

// A climb may pause for as long as it has lasted, within these limits, and still be one climb.
const shortest_pause = 2h
const longest_pause = 6h

// A trace has rested if it takes no step up for this long.
const shortest_rest = 6h

// Only this much of a rest is judged, since noise can put the next climb's foot an hour early.
const judged_rest = 5h

// A gain that reaches the least rise this quickly is fresh water.
const steep_rise = 6h

// A fall that lasts this long ends a rise. A day's drinking takes no longer than `longest_day`.
const long_fall = 18h
const longest_day = 15h

// A climb, and what it means for the rises. Its water came after the position `before`.
data NextClimb { climb: Climb, before: Size, joins_last_rise: Bool }

// Returns the first climb since the last rise peaked, or since the trace began.
fn next_climb(readings: [Reading], last_peak: Size?, least_rise: LeastRise) -> NextClimb? {
  proved require probes.is_chronological(readings)
  spec since = last_peak else 0
  claim if result is some(next) {
    next.climb.is_in(readings, least_rise)
      and since <= next.climb.gain.low <= next.before <= next.climb.foot
      and gains_nothing(readings, since, readings.size, next.before + 1, least_rise)
      and if next.joins_last_rise {
        last_peak is not none and readings[since].moisture < readings[next.climb.peak].moisture
      }
  } else {
    gains_nothing(readings, since, readings.size, readings.size, least_rise)
  }

  // 1. Nothing counts until the trace has gained the least rise within a day.
  gain = try first_gain(readings, last_peak else 0, readings.size, least_rise)

  // 2. The climb runs from where the trace turned upward, until it falls back or stalls.
  whole = Climb(readings, gain, least_rise)

  // 3. If the trace rested on the way, the water after the rest may be a climb by itself. What came
  // before was too little for a rise, and is left out.
  climb = whole.after_rest(readings, least_rise) else whole

  // 4. The water came after the climb's foot. But after a rest, noise can complete the first gain
  // before that foot. No gain may be left without a rise, so this one then starts within the gain.
  before = min(climb.foot, gain.high - 1)

  // 5. The climb is a new rise, unless it only creeps on from the last, with no long fall between.
  joins_last_rise = last_peak is some(peak)
    and creeps_on_from(readings[peak], readings[gain.low..climb.peak + 1], least_rise)
    and not has_long_fall(readings[peak..climb.gain.high])

  NextClimb { climb, before, joins_last_rise }
}

// Two positions in a trace. It gains the least rise from one to the other, within a day.
data Gain { low: Size, high: Size }

spec fn Gain.is_in(self, readings: [Reading], least_rise: LeastRise) -> Bool {
  @low < @high < readings.size and is_gain(readings[@low], readings[@high], least_rise)
}

// No gain that starts in first..end is over before the position `until`.
spec fn gains_nothing(
  readings: [Reading],
  first: Int,
  end: Int,
  until: Int,
  least_rise: LeastRise,
) -> Bool {
  every high in 0..min(until, readings.size) {
    every low in max(first, 0)..min(end, high) {
      not is_gain(readings[low], readings[high], least_rise)
    }
  }
}

// Of the gains that start in first..end, returns the one that's over first.
fn first_gain(readings: [Reading], first: Size, end: Size, least_rise: LeastRise) -> Gain? {
  proved require probes.is_chronological(readings)
  claim if result is some(gain) { gain.is_in(readings, least_rise) and first <= gain.low < end }
  claim gains_nothing(readings, first, end, result?.high else readings.size, least_rise)

  // `low` is the driest reading from `earliest` on. It's only searched for when it gets too old.
  var earliest = first, low = first
  for high in first..readings.size {
    invariant first <= earliest <= low <= high
    invariant every index in first..earliest { readings[high - 1].at - readings[index].at > 24h }
    invariant every index in earliest..min(high, end) {
      low < end and readings[low].moisture <= readings[index].moisture
    }

    // No gain has ended so far.
    invariant gains_nothing(readings, first, end, high, least_rise)

    while readings[high].at - readings[earliest].at > slowest_rise { earliest += 1 }
    if earliest >= end { break }
    if low < earliest {
      low = earliest + driest(readings[earliest..min(high + 1, end)])
    }

    if high < end and readings[high].moisture <= readings[low].moisture { low = high }
    if readings[high].moisture - readings[low].moisture >= least_rise { return Gain { low, high } }
  }

  none
}

fn driest(readings: [Reading]) -> Size {
  claim result < readings.size
    and every other in readings { readings[result].moisture <= other.moisture }

  readings.find_min_by(reading => reading.moisture) else panic("there's at least one reading")
}

// A gain, with the positions where the trace turned upward for it, and where it was then highest.
data Climb { gain: Gain, foot: Size, peak: Size }

spec fn Climb.is_in(self, readings: [Reading], least_rise: LeastRise) -> Bool {
  @gain.is_in(readings, least_rise)
    and @gain.low <= @foot < @gain.high <= @peak < readings.size
    and readings[@peak].moisture >= readings[@gain.high].moisture
}

fn Climb.new(readings: [Reading], gain: Gain, least_rise: LeastRise) -> Climb {
  claim result.gain == gain
  claim gain.low <= result.foot < gain.high <= result.peak < readings.size
  claim readings[result.peak].moisture >= readings[gain.high].moisture

  foot = gain.low + foot_of_climb(readings[gain.low..gain.high + 1], least_rise)
  peak = gain.high + top_of_climb(readings[gain.high..], readings[foot].at, least_rise)
  Climb { gain, foot, peak }
}

// Returns where the trace turned upward, given readings that end as they reach the least rise. The
// driest of them won't do, since noise can put that hours too early. So this looks for where the
// trace began to climb at a quarter of its final speed.
fn foot_of_climb(readings: [Reading], least_rise: LeastRise) -> Size {
  claim result < readings.size - 1

  last = readings[readings.size - 1]
  halfway = readings.find_last_where(
    reading => (last.moisture - reading.moisture) * 2 >= least_rise
  ) else panic("the first reading is a whole least rise below the last")

  // Water that came in a gap is taken to have come quickly, or its foot would be lost in the noise.
  unrecorded = max(readings[halfway + 1].at - readings[halfway].at - gaps.longest_interval, 0s)
  speed = F64(last.moisture - readings[halfway].moisture)
    / (last.at - readings[halfway].at - unrecorded).float_seconds()
  readings[..halfway + 1].find_min_by(reading => {
    F64(reading.moisture) + speed / 4.0 * (last.at - reading.at).float_seconds()
  }) else panic("there's at least one reading")
}

// Follows a climb until the trace falls back or stalls, and returns where it was highest.
fn top_of_climb(readings: [Reading], began: Moment, least_rise: LeastRise) -> Size {
  claim result < readings.size and readings[result].moisture >= readings[0].moisture

  var top = 0, last_step = readings[0]
  for index, reading in readings {
    pause = min(max(last_step.at - began, shortest_pause), longest_pause)
    has_stepped = is_step(last_step, reading, least_rise)

    // A trace that goes into a gap climbing, and comes out higher, wasn't seen to pause.
    previous = readings[max(index - 1, 0)]
    climbed_unseen = has_stepped
      and previous.at - last_step.at <= gaps.longest_interval
      and gaps.longest_interval < reading.at - previous.at <= slowest_rise
    has_stalled = reading.at - last_step.at > pause and not climbed_unseen
    has_fallen = (readings[top].moisture - reading.moisture) * 2 >= least_rise
    if has_stalled or has_fallen { break }
    if reading.moisture > readings[top].moisture { top = index }
    if has_stepped { last_step = reading }
  }

  top
}

fn is_step(from: Reading, to: Reading, least_rise: LeastRise) -> Bool {
  (to.moisture - from.moisture) * 4 >= least_rise
}

// A gain that's too small for a rise can help later water to the least rise. Returns the later
// water's own climb, if the trace rested between the two, and that climb is a rise by itself.
fn Climb.after_rest(self, readings: [Reading], least_rise: LeastRise) -> Climb? {
  proved require probes.is_chronological(readings)
  proved require gains_nothing(readings, @foot, readings.size, @gain.high, least_rise)
  claim if result is some(later) {
    later.is_in(readings, least_rise) and @foot < later.gain.low < @gain.high <= later.gain.high
  }

  rest = try last_rest(readings, @foot + 1, @gain.high, least_rise)
  later = Climb(readings, try first_gain(readings, rest, @gain.high, least_rise), least_rise)
  if later.foot >= @peak { return none }

  // Noise can make one slow climb seem to rest. At the end of a real rest the trace gains less than
  // it did before, noise and all, and at under a third of the later climb's pace.
  turned = readings[later.foot].at
  first = readings.partition_point(reading => reading.at < turned - judged_rest)
  if first <= @foot { return none }
  at_rest = largest_gain(readings[first..later.foot + 1])
  lasted = readings[later.gain.high].at - turned
  is_real = at_rest < largest_gain(readings[@foot..first + 1])
    and lasted * at_rest.units * 3 < judged_rest * least_rise.units
  if is_real { later } else { none }
}

// Returns the last position in first..end from which the trace takes no step up for 6 hours.
fn last_rest(readings: [Reading], first: Size, end: Size, least_rise: LeastRise) -> Size? {
  claim if result is some(start) { first <= start < end }

  for start in reverse first..end {
    for reading in readings[start..] {
      if is_step(readings[start], reading, least_rise) { break }
      if reading.at - readings[start].at >= shortest_rest { return start }
    }
  }

  none
}

fn largest_gain(readings: [Reading]) -> Points {
  var lowest = readings[0].moisture, largest: Points = 0
  for reading in readings {
    lowest = min(lowest, reading.moisture)
    largest = max(largest, reading.moisture - lowest)
  }

  largest
}

// Noise and daytime uptake can interrupt the slow tail of a climb. What follows is the same rise if
// it picks up soon, near where the last one left off, and is never steep.
fn creeps_on_from(peak: Reading, climb: [Reading], least_rise: LeastRise) -> Bool {
  claim if result {
    climb.size > 0 and peak.moisture - climb[0].moisture < least_rise
  }

  if climb[0].at - peak.at > slowest_rise { return false }
  if peak.moisture - climb[0].moisture >= least_rise { return false }
  var earlier = 0
  for index, reading in climb {
    while earlier < index - 1 and reading.at - climb[earlier].at > steep_rise { earlier += 1 }
    if reading.moisture - climb[earlier].moisture >= least_rise { return false }
  }

  true
}

// Returns true if the trace's deepest fall lasts 18 hours. Noise and removing glitches blur its
// ends, so the readings that are level with them count. But it has to outlast a day's drinking
// without those, since that may have a still night on either side.
fn has_long_fall(readings: [Reading]) -> Bool {
  (top, bottom) = deepest_fall(readings)

  // Any gain within a fall is noise, and a third of the largest counts as level. In trials, a half
  // hid more real falls, and a quarter took more days of drinking for long falls.
  blur = largest_gain(readings[top..bottom + 1]).div(3, :down)
  at_top = readings[..bottom + 1].filter(one => one.moisture >= readings[top].moisture - blur)
  at_bottom = readings[top..].filter(one => one.moisture <= readings[bottom].moisture + blur)
  at_bottom[at_bottom.size - 1].at - at_top[0].at >= long_fall
    and at_bottom[0].at - at_top[at_top.size - 1].at >= longest_day
}

fn deepest_fall(readings: [Reading]) -> (Size, Size) {
  var wettest = 0, top = 0, bottom = 0
  for index, reading in readings {
    if reading.moisture > readings[wettest].moisture { wettest = index }
    depth = readings[top].moisture - readings[bottom].moisture
    if readings[wettest].moisture - reading.moisture > depth { (top, bottom) = (wettest, index) }
  }

  (top, bottom)
}
