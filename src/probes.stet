// The probes and their readings.
part proofs/probes

import ./gaps { stretches }

// Percentage points of water by volume.
pub type Points = Decimal(2)
pub type Moisture = Points where 0 <= it <= 100

// Centimeters below the surface.
pub type Depth = u16 where it >= 1

pub fn is_below_roots(depth: Depth, roots: Depth) -> Bool { depth > roots }

pub data Reading { at: Moment, moisture: Moisture }

// The readings are in time order, and no two have the same time.
pub data Probe { depth: Depth, readings: List<Reading> }

pub spec fn is_chronological(readings: [Reading]) -> Bool {
  every later in 0..readings.size {
    every earlier in 0..later { readings[earlier].at < readings[later].at }
  }
}

pub spec fn spans(readings: [Reading], level: Moisture) -> Bool {
  (any low in readings { low.moisture <= level })
    and any high in readings { level <= high.moisture }
}

pub spec fn falls_by(readings: [Reading], amount: Points) -> Bool {
  any high in readings {
    any low in readings { high.at < low.at and high.moisture - low.moisture >= amount }
  }
}

// The probes go from the shallowest to the deepest, and no two have the same depth.
pub spec fn is_stack(probes: [Probe]) -> Bool {
  (every probe in probes { is_chronological(probe.readings) }) and every lower in 0..probes.size {
    every upper in 0..lower { probes[upper].depth < probes[lower].depth }
  }
}

// It's rounded to the nearest hundredth.
pub spec fn is_mean(moisture: Moisture, readings: [Reading]) -> Bool {
  excess = moisture.units * readings.size - readings.sum(reading => reading.moisture.units)
  0 - readings.size <= 2 * excess <= readings.size
}

// Returns the mean moisture, at the mean time.
pub fn average(readings: [Reading]) -> Reading {
  require not readings.is_empty()
  claim is_mean(result.moisture, readings)
  spec last = readings[readings.size - 1].at
  claim if every reading in readings { readings[0].at <= reading.at <= last } {
    readings[0].at <= result.at <= last
  }

  first = readings[0].at
  offset = readings.sum(reading => (reading.at - first).ms()) / readings.size
  total = Points.units(readings.sum(reading => reading.moisture.units))
  Reading { at: first + Duration.from_ms(offset), moisture: total.div(readings.size, :half_even) }
}

// Replaces each reading with the median of those around it. That removes a brief glitch, and leaves
// a real step where it was.
pub fn Probe.without_spikes(self) -> Probe {
  claim result.is_smoothed_from(self)

  spec pieces = stretches(@readings)
  var readings = List<Reading>()
  for index, stretch in stretches(@readings) {
    invariant have_same_times(readings, pieces[..index].flat_map(piece => piece))
    invariant invents_no_value(readings, pieces[..index].flat_map(piece => piece))
    invariant invents_no_gain(readings, pieces[..index].flat_map(piece => piece))

    readings.append(smoothed(stretch))
  }

  Probe { depth: @depth, readings }
}

pub spec fn Probe.is_smoothed_from(self, recorded: Probe) -> Bool {
  @depth == recorded.depth
    and have_same_times(@readings, recorded.readings)
    and invents_no_value(@readings, recorded.readings)
    and invents_no_gain(@readings, recorded.readings)
}

spec fn have_same_times(these: [Reading], those: [Reading]) -> Bool {
  these.size == those.size and every index, reading in these { reading.at == those[index].at }
}

// Each smooth value was recorded, at most 8 readings away.
spec fn invents_no_value(smooth: [Reading], recorded: [Reading]) -> Bool {
  every index, reading in smooth {
    any source in 0..recorded.size {
      index - 8 <= source <= index + 8 and recorded[source].moisture == reading.moisture
    }
  }
}

// Wherever the smooth trace gains, the recorded one gains at least as much.
spec fn invents_no_gain(smooth: [Reading], recorded: [Reading]) -> Bool {
  every last in 0..smooth.size {
    every first in 0..last {
      if smooth[first].moisture < smooth[last].moisture {
        gains_near(recorded, first, last, smooth[last].moisture - smooth[first].moisture)
      }
    }
  }
}

// The readings gain this much between two positions, give or take 8.
pub spec fn gains_near(readings: [Reading], first: Int, last: Int, amount: Points) -> Bool {
  any high in 0..readings.size {
    any low in 0..high {
      first - 8 <= low
        and high <= last + 8
        and readings[high].moisture - readings[low].moisture >= amount
    }
  }
}

fn smoothed(stretch: [Reading]) -> List<Reading> {
  claim have_same_times(result, stretch)
  claim invents_no_value(result, stretch)
  claim invents_no_gain(result, stretch)

  last = stretch.size - 1
  (first_middle, last_middle) = (longest_glitch(stretch, 0), last - longest_glitch(stretch, last))
  List.filled_by(stretch.size, index => {
    middle = index.clamp(first_middle, last_middle)
    reach = min(longest_glitch(stretch, middle), min(middle, last - middle))
    Reading { ..stretch[index], moisture: median_around(stretch, middle, reach) }
  })
}

fn median_around(readings: [Reading], middle: Int, reach: Int) -> Moisture {
  claim any index in middle - reach..middle + reach + 1 { readings[index].moisture == result }
  claim any index in middle - reach..middle + 1 { readings[index].moisture <= result }
  claim any index in middle..middle + reach + 1 { readings[index].moisture >= result }

  var nearby = readings[middle - reach..middle + reach + 1].map(reading => reading.moisture)
  spec unsorted = nearby
  nearby.sort()
  proof each_half_reaches_median(unsorted, nearby, reach)
  nearby[reach]
}

// Counts about 20 minutes' worth of the readings near this one: from one to four, if there are
// enough to outvote them.
fn longest_glitch(stretch: [Reading], index: Int) -> Int {
  claim 0 <= result <= 4 and (result == 0 or 2 * result < stretch.size)

  if stretch.size < 3 { return 0 }
  interval = usual_interval(stretch.first_items(max(index + 5, 9)).last_items(9))
  count = (20m + interval / 2).ms() / interval.ms()
  min(count.clamp(1, 4), (stretch.size - 1) / 2)
}

// This is the median, so that a missed reading or an extra one doesn't change it.
fn usual_interval(readings: [Reading]) -> Duration {
  var intervals = List.filled_by(readings.size - 1, i => readings[i + 1].at - readings[i].at)
  intervals.sort()
  (intervals[(intervals.size - 1) / 2] + intervals[intervals.size / 2]) / 2
}

pub spec fn Probe.is_latest(self, reading: Reading, until: Moment) -> Bool {
  @readings.has(reading)
    and reading.at <= until
    and every other in @readings { not (reading.at < other.at <= until) }
}

// Returns the latest reading up to that time, unless it's older than `longest_age` by then.
pub fn Probe.latest_reading(self, until: Moment, longest_age: Duration) -> Reading? {
  claim if is_chronological(@readings) and result is some(found) {
    @is_latest(found, until) and until - found.at <= longest_age
  }

  claim if is_chronological(@readings) and result is none {
    every reading in @readings { reading.at > until or until - reading.at > longest_age }
  }

  latest = try @readings.last_where(reading => reading.at <= until)
  if until - latest.at <= longest_age { latest } else { none }
}
