// Works out from a survey when to water next, and how much.
import time { Date }
import ./probes { Moisture }
import ./slices { SoilSlice }
import ./survey { Survey }
import ./targets { Given }
import ./traces { Trace }
import ./usage
import ./waterings { Watering }

// A moisture that's older than this is stale.
const longest_age = 6h

// Until this long after an entry ends, the probes may not show all of its water.
const settling_time = 12h

pub data Advice { now: Moment, slices: List<SoilSlice>, must_wait: Bool }

spec fn is_by(at: Moment, last_day: Date?) -> Bool {
  if last_day is some(day) { at - day.start_of_day() < 24h }
}

// It's the time of a reading, and no probe has a later one by the end of the last day.
spec fn is_now(now: Moment, survey: Survey, last_day: Date?) -> Bool {
  is_by(now, last_day)
    and (any layer in survey.layers {
      any reading in layer.trace.readings { reading.at == now }
    })
    and every layer in survey.layers {
      every reading in layer.trace.readings { reading.at <= now or not is_by(reading.at, last_day) }
    }
}

// It's the trace's latest, and there's one just when that's at most 6 hours old.
spec fn is_current(moisture: Moisture?, trace: Trace, now: Moment) -> Bool {
  if moisture is some(known) {
    any reading in trace.readings {
      reading.moisture == known and trace.is_latest(reading, now) and now - reading.at <= 6h
    }
  } else {
    every reading in trace.readings { reading.at > now or now - reading.at > 6h }
  }
}

spec fn is_settling(survey: Survey, now: Moment, last_day: Date?) -> Bool {
  any front in survey.fronts {
    now - front.watering.end < 12h
      and is_by(front.watering.start, last_day)
      and not (front.watering.amount is some(amount) and amount < 2.0)
  }
}

// Takes a survey of the whole record. Returns none if it has no reading by the end of `last_day`.
pub fn Advice.of(survey: Survey, given: [Given], last_day: Date?) -> Advice? {
  proved require every layer in survey.layers { probes.is_chronological(layer.trace.readings) }

  claim (result is not none) == any layer in survey.layers {
    any reading in layer.trace.readings { is_by(reading.at, last_day) }
  }

  claim if result is some(advice) { is_now(advice.now, survey, last_day) }

  // Each probe in the root zone has a slice, which ends where the next one starts.
  spec zone = survey.layers.filter(layer => layer.trace.depth <= survey.roots)
  spec zone_depths = zone.map(layer => layer.trace.depth)
  claim if result is some(advice) {
    advice.slices.size == zone.size and every index, slice in advice.slices {
      slice.depth == zone[index].trace.depth
        and slice.thickness
          == slices.boundary(zone_depths, index + 1, survey.roots)
            - slices.boundary(zone_depths, index, survey.roots)
    }
  }

  // No moisture is stale, no level is made up, and thirsty is below full.
  claim if result is some(advice) {
    every index, slice in advice.slices {
      is_current(slice.moisture, zone[index].trace, advice.now)
        and slice.levels.come_from(
          zone[index].levels,
          given.first_where(row => row.depth == slice.depth),
        )
        and slice.levels.are_apart()
    }
  }

  // A slice's use is a pace that its soil has kept while the vines weren't thirsty.
  claim if result is some(advice) {
    every index, slice in advice.slices {
      if slice.daily_use is some(use) and slice.levels.thirsty is some(thirsty) {
        zone[index].trace.latest_reading(advice.now, 6h) is some(latest)
          and usage.is_seen_above(use, thirsty.moisture, zone[index].trace, latest.at)
      }
    }
  }

  claim if result is some(advice) {
    advice.must_wait == is_settling(survey, advice.now, last_day)
  }

  now = try latest_time(survey, last_day)
  log = survey.fronts.map(front => front.watering).filter(entry => is_heeded(entry, last_day))
  rooted = survey.layers.filter(layer => not probes.is_below_roots(layer.trace.depth, survey.roots))
  depths = rooted.map(layer => layer.trace.depth)
  root_zone = List.filled_by(rooted.size, index => {
    layer = rooted[index]
    depth = layer.trace.depth
    latest = layer.trace.latest_reading(now, longest_age)
    levels = targets.choose(layer.levels, given.first_where(row => row.depth == depth))
    SoilSlice {
      depth,
      thickness: slices.thickness(depths, index, survey.roots),
      moisture: latest?.moisture,
      levels,
      daily_use: if latest is some(reading) and levels.thirsty is some(thirsty) {
        usage.measure(layer.trace, reading.at, thirsty.moisture, log, survey.rises_at(depth))
      } else {
        none
      },
    }
  })

  must_wait = survey.fronts.any(front => {
    is_heeded(front.watering, last_day) and now - front.watering.end < settling_time
  })

  Advice { now, slices: root_zone, must_wait }
}

fn latest_time(survey: Survey, last_day: Date?) -> Moment? {
  times = survey.layers.filter_map(layer => {
    layer.trace.readings.last_where(reading => not is_after(reading.at, last_day))?.at
  })

  times.max()
}

fn is_heeded(entry: Watering, last_day: Date?) -> Bool {
  not entry.is_slight() and not is_after(entry.start, last_day)
}

fn is_after(at: Moment, last_day: Date?) -> Bool {
  last_day is some(day) and at >= day.start_of_day() + 24h
}
