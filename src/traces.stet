// Removes the glitches from a probe's readings.
part proofs/traces

import ./gaps
import ./probes { Depth, Moisture, Points, Probe, Reading }

// A probe's readings without their glitches, at the same times. Rises, levels and advice are read
// from this, and it's what the chart draws.
pub data Trace { depth: Depth, readings: List<Reading> }

// Replaces each reading with the median of those around it. That removes a brief glitch, and leaves
// a real step where it was.
pub fn Trace.of(probe: Probe) -> Trace {
  claim result.is_smoothed_from(probe)

  spec pieces = gaps.stretches(probe.readings)
  var readings = List<Reading>()
  for index, stretch in gaps.stretches(probe.readings) {
    invariant have_same_times(readings, pieces[..index].flat_map(piece => piece))
    invariant invents_no_value(readings, pieces[..index].flat_map(piece => piece))
    invariant invents_no_gain(readings, pieces[..index].flat_map(piece => piece))

    readings.append(smoothed(stretch))
  }

  Trace { depth: probe.depth, readings }
}

pub spec fn Trace.is_smoothed_from(self, recorded: Probe) -> Bool {
  @depth == recorded.depth
    and have_same_times(@readings, recorded.readings)
    and invents_no_value(@readings, recorded.readings)
    and invents_no_gain(@readings, recorded.readings)
}

spec fn have_same_times(these: [Reading], those: [Reading]) -> Bool {
  these.size == those.size and every index, reading in these { reading.at == those[index].at }
}

// Each smooth value was recorded, at most 8 readings away.
spec fn invents_no_value(smooth: [Reading], recorded: [Reading]) -> Bool {
  every index, reading in smooth {
    any source in 0..recorded.size {
      index - 8 <= source <= index + 8 and recorded[source].moisture == reading.moisture
    }
  }
}

// Wherever the smooth trace gains, the recorded one gains at least as much.
spec fn invents_no_gain(smooth: [Reading], recorded: [Reading]) -> Bool {
  every last in 0..smooth.size {
    every first in 0..last {
      if smooth[first].moisture < smooth[last].moisture {
        gains_near(recorded, first, last, smooth[last].moisture - smooth[first].moisture)
      }
    }
  }
}

// The readings gain this much between two positions, give or take 8.
pub spec fn gains_near(readings: [Reading], first: Int, last: Int, amount: Points) -> Bool {
  any high in 0..readings.size {
    any low in 0..high {
      first - 8 <= low
        and high <= last + 8
        and readings[high].moisture - readings[low].moisture >= amount
    }
  }
}

fn smoothed(stretch: [Reading]) -> List<Reading> {
  claim have_same_times(result, stretch)
  claim invents_no_value(result, stretch)
  claim invents_no_gain(result, stretch)

  last = stretch.size - 1
  (first_middle, last_middle) = (longest_glitch(stretch, 0), last - longest_glitch(stretch, last))
  List.filled_by(stretch.size, index => {
    middle = index.clamp(first_middle, last_middle)
    reach = min(longest_glitch(stretch, middle), min(middle, last - middle))
    Reading { ..stretch[index], moisture: median_around(stretch, middle, reach) }
  })
}

fn median_around(readings: [Reading], middle: Int, reach: Int) -> Moisture {
  claim any index in middle - reach..middle + reach + 1 { readings[index].moisture == result }
  claim any index in middle - reach..middle + 1 { readings[index].moisture <= result }
  claim any index in middle..middle + reach + 1 { readings[index].moisture >= result }

  var nearby = readings[middle - reach..middle + reach + 1].map(reading => reading.moisture)
  spec unsorted = nearby
  nearby.sort()
  proof each_half_reaches_median(unsorted, nearby, reach)
  nearby[reach]
}

// Counts about 20 minutes' worth of the readings near this one: from one to four, if there are
// enough to outvote them.
fn longest_glitch(stretch: [Reading], index: Int) -> Int {
  claim 0 <= result <= 4 and (result == 0 or 2 * result < stretch.size)

  if stretch.size < 3 { return 0 }
  interval = usual_interval(stretch.first_items(max(index + 5, 9)).last_items(9))
  count = (20m + interval / 2).ms() / interval.ms()
  min(count.clamp(1, 4), (stretch.size - 1) / 2)
}

// This is the median, so that a missed reading or an extra one doesn't change it.
fn usual_interval(readings: [Reading]) -> Duration {
  var intervals = List.filled_by(readings.size - 1, i => readings[i + 1].at - readings[i].at)
  intervals.sort()
  (intervals[(intervals.size - 1) / 2] + intervals[intervals.size / 2]) / 2
}

pub spec fn Trace.is_latest(self, reading: Reading, until: Moment) -> Bool {
  @readings.has(reading)
    and reading.at <= until
    and every other in @readings { not (reading.at < other.at <= until) }
}

// Returns the latest reading up to that time, unless it's older than `longest_age` by then.
pub fn Trace.latest_reading(self, until: Moment, longest_age: Duration) -> Reading? {
  claim if probes.is_chronological(@readings) and result is some(found) {
    @is_latest(found, until) and until - found.at <= longest_age
  }

  claim if probes.is_chronological(@readings) and result is none {
    every reading in @readings { reading.at > until or until - reading.at > longest_age }
  }

  latest = try @readings.last_where(reading => reading.at <= until)
  if until - latest.at <= longest_age { latest } else { none }
}
