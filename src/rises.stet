// Finds the times when water arrived at a probe.
import ./probes { Depth, Points, Probe, Reading }

// The least gain that counts as a rise.
pub type Threshold = Points where 0 < it <= 100

// A gain that takes longer than this to reach the threshold is drift.
const slowest_rise = 24h

// A gain that reaches the threshold this quickly is fresh water.
const steep_rise = 6h

// A climb may pause for as long as it has lasted, within these limits, and still be one rise.
const shortest_pause = 2h
const longest_pause = 6h

pub data Rise {
  depth: Depth,
  // The water came after `before`, and by the time of `arrival`. A gap can put those hours apart.
  before: Moment,
  arrival: Reading,
  peak: Moment,
  gain: Points,
}

// Returns the rises in time order.
pub fn find(probe: Probe, threshold: Threshold) -> List<Rise> {
  readings = probe.readings[..]

  // `low` is the driest reading from `earliest` on. It's only searched for when it gets too old.
  var found = List<Rise>(), earliest = 0, low = 0, now = 0
  var last_peak: Reading? = none
  while now < readings.size {
    while readings[now].at - readings[earliest].at > slowest_rise { earliest += 1 }
    if low < earliest { low = earliest + driest(readings[earliest..now + 1]) }
    if readings[now].moisture <= readings[low].moisture { low = now }
    if readings[now].moisture - readings[low].moisture >= threshold {
      foot = low + foot_of_climb(readings[low..now + 1], threshold)
      peak = now + top_of_climb(readings[now..], readings[foot].at, threshold)
      climb = readings[low..peak + 1]
      if last_peak is some(previous) and creeps_on_from(previous, climb, threshold) {
        edit rise = found[found.size - 1]
        rise.peak = readings[peak].at
        rise.gain += readings[peak].moisture - previous.moisture
      } else {
        found.push(Rise {
          depth: probe.depth,
          before: readings[foot].at,
          arrival: readings[foot + 1],
          peak: readings[peak].at,
          gain: readings[peak].moisture - readings[low].moisture,
        })
      }

      last_peak = readings[peak]
      earliest = peak
      now = peak
    }

    now += 1
  }

  found
}

// Noise and daytime uptake can interrupt the slow tail of a climb. What follows is the same rise if
// it picks up soon, near where the last one left off, and is never steep.
fn creeps_on_from(peak: Reading, climb: [Reading], threshold: Threshold) -> Bool {
  if climb[0].at - peak.at > slowest_rise { return false }
  if peak.moisture - climb[0].moisture >= threshold { return false }
  var earlier = 0
  for index, reading in climb {
    while earlier < index - 1 and reading.at - climb[earlier].at > steep_rise { earlier += 1 }
    if reading.moisture - climb[earlier].moisture >= threshold { return false }
  }

  true
}

fn driest(readings: [Reading]) -> Size {
  readings.find_min_by(reading => reading.moisture) else panic("there's at least one reading")
}

// Returns where the trace turned upward, given readings that end as they reach the threshold. The
// driest of them won't do, since noise can put that hours too early. So this looks for where the
// trace began to climb at a quarter of its final speed.
fn foot_of_climb(readings: [Reading], threshold: Threshold) -> Size {
  last = readings[readings.size - 1]
  halfway = readings.find_last_where(reading => (last.moisture - reading.moisture) * 2 >= threshold)
    else panic("the first reading is a whole threshold below the last")
  speed = F64(last.moisture - readings[halfway].moisture)
    / (last.at - readings[halfway].at).float_seconds()
  readings[..halfway + 1].find_min_by(reading => {
    F64(reading.moisture) + speed / 4.0 * (last.at - reading.at).float_seconds()
  }) else panic("there's at least one reading")
}

// Follows a climb until the trace falls back or stalls, and returns where it was highest.
fn top_of_climb(readings: [Reading], began: Moment, threshold: Threshold) -> Size {
  var top = 0, last_step = readings[0]
  for index, reading in readings {
    pause = min(max(last_step.at - began, shortest_pause), longest_pause)
    has_stalled = reading.at - last_step.at > pause
    has_fallen = (readings[top].moisture - reading.moisture) * 2 >= threshold
    if has_stalled or has_fallen { break }
    if reading.moisture > readings[top].moisture { top = index }
    if (reading.moisture - last_step.moisture) * 4 >= threshold { last_step = reading }
  }

  top
}
