// Works out from a survey when to water next, and how much.
import time { Date }
import ./probes
import ./slices { SoilSlice }
import ./survey { Survey }
import ./targets { Given }
import ./usage
import ./waterings { Watering }

// A moisture that's older than this is stale.
const longest_age = 6h

// An entry with fewer millimeters than this is ignored.
const least_amount = 2.0

// Until this long after an entry ends, the probes may not show all of its water.
const settling_time = 12h

pub data Advice { now: Moment, slices: List<SoilSlice>, must_wait: Bool }

// Takes a survey of the whole record. Returns none if it has no reading by the end of `last_day`.
pub fn Advice.of(survey: Survey, given: [Given], last_day: Date?) -> Advice? {
  now = try latest_time(survey, last_day)
  log = survey.fronts.map(front => front.watering).filter(entry => is_heeded(entry, last_day))
  rooted = survey.layers.filter(layer => not probes.is_below_roots(layer.probe.depth, survey.roots))
  depths = rooted.map(layer => layer.probe.depth)
  root_zone = List.filled_by(rooted.size, index => {
    layer = rooted[index]
    depth = layer.probe.depth
    latest = layer.probe.latest_reading(now, longest_age)
    SoilSlice {
      depth,
      thickness: slices.thickness(depths, index, survey.roots),
      moisture: latest?.moisture,
      levels: targets.choose(layer.levels, given.first_where(row => row.depth == depth)),
      daily_use: if latest is some(reading) {
        usage.measure(layer.probe, reading.at, log, survey.rises_at(depth))
      } else {
        none
      },
    }
  })

  Advice { now, slices: root_zone, must_wait: log.any(entry => entry.end > now - settling_time) }
}

fn latest_time(survey: Survey, last_day: Date?) -> Moment? {
  times = survey.layers.filter_map(layer => {
    layer.probe.readings.last_where(reading => not is_after(reading.at, last_day))?.at
  })

  times.max()
}

fn is_heeded(entry: Watering, last_day: Date?) -> Bool {
  is_slight = entry.amount is some(amount) and amount < least_amount
  not is_slight and not is_after(entry.start, last_day)
}

fn is_after(at: Moment, last_day: Date?) -> Bool {
  last_day is some(day) and at >= day.start_of_day() + 24h
}
