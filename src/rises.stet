// Finds the times when water arrived at a probe.
part climbs

import ./gaps
import ./probes { Depth, Points, Probe, Reading }
import ./traces { Trace }

// The least gain that counts as a rise. A noisy probe's is above the `MinRise` that the user chose.
pub type LeastRise = Points where 0 < it
pub type MinRise = Points where 0 < it <= 100

pub data Rise {
  depth: Depth,
  // The water came after `before`, and by the time of `arrival`. A gap can put those hours apart.
  before: Moment,
  arrival: Reading,
  peak: Moment,
  gain: Points,
}

// The soil got wetter by the least rise or more, within a day.
pub spec fn is_gain(low: Reading, high: Reading, least_rise: LeastRise) -> Bool {
  low.at < high.at and high.at - low.at <= 24h and high.moisture - low.moisture >= least_rise
}

// The rise's arrival is one of this trace's readings, and comes in the course of a gain.
pub spec fn Rise.is_real(self, trace: Trace, least_rise: LeastRise) -> Bool {
  @depth == trace.depth
    and @gain >= least_rise
    and @before < @arrival.at <= @peak
    and trace.readings.has(@arrival)
    and any low in trace.readings {
      any high in trace.readings {
        is_gain(low, high, least_rise) and low.at <= @before and @arrival.at <= high.at <= @peak
      }
    }
}

// The probe's own readings, glitches and all, gained the least rise. That was within a day that
// takes in the rise's arrival, give or take the 8 readings that removing glitches can look at.
pub spec fn Rise.was_recorded_by(self, probe: Probe, least_rise: LeastRise) -> Bool {
  @depth == probe.depth and any last, high in probe.readings {
    any first, low in probe.readings {
      low.at <= @before
        and @arrival.at <= high.at
        and high.at - low.at <= 24h
        and traces.gains_near(probe.readings, first, last, least_rise)
    }
  }
}

pub spec fn Rise.overlaps(self, from: Moment, until: Moment) -> Bool {
  @before < until and from < @peak
}

// Each gain overlaps one of the trace's rises. Several gains may share one.
pub spec fn miss_no_gain(rises: [Rise], trace: Trace, least_rise: LeastRise) -> Bool {
  every low in trace.readings {
    every high in trace.readings {
      if is_gain(low, high, least_rise) {
        any rise in rises { rise.depth == trace.depth and rise.overlaps(low.at, high.at) }
      }
    }
  }
}

pub spec fn are_apart(rises: [Rise]) -> Bool {
  every later in 0..rises.size {
    every earlier in 0..later { rises[earlier].peak <= rises[later].before }
  }
}

pub fn find(trace: Trace, least_rise: LeastRise) -> List<Rise> {
  proved require probes.is_chronological(trace.readings)

  // No rise is made up, and none is missed.
  claim every rise in result { rise.is_real(trace, least_rise) }
  claim miss_no_gain(result, trace, least_rise)

  // The rises are in time order and don't overlap, so no climb is counted twice.
  claim are_apart(result)

  readings = trace.readings[..]
  var found = List<Rise>()
  var last_peak: Size? = none
  while next_climb(readings, last_peak, least_rise) is some(next) {
    invariant every rise in found { rise.is_real(trace, least_rise) }
    invariant found.is_empty() == (last_peak is none)
    invariant if last_peak is some(peak) {
      peak < readings.size and every rise in found { rise.peak <= readings[peak].at }
    }

    // No gain that started before the last peak was missed.
    invariant every low in 0..(last_peak else 0) {
      every high in 0..readings.size {
        if is_gain(readings[low], readings[high], least_rise) {
          any rise in found { rise.overlaps(readings[low].at, readings[high].at) }
        }
      }
    }

    climb = next.climb
    peak = readings[climb.peak]
    if next.joins_last_rise and last_peak is some(previous) {
      edit rise = found[found.size - 1]
      rise.peak = peak.at
      rise.gain += peak.moisture - readings[previous].moisture
    } else {
      found.push(Rise {
        depth: trace.depth,
        before: readings[next.before].at,
        arrival: readings[climb.foot + 1],
        peak: peak.at,
        gain: peak.moisture - readings[climb.gain.low].moisture,
      })
    }

    last_peak = climb.peak
  }

  found
}
