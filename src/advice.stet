// Works out from a survey when to water next, and how much.
import time { Date }
import ./probes
import ./slices { SoilSlice }
import ./survey { Survey }
import ./targets { Given }

// A moisture that's older than this is stale.
const longest_age = 6h

pub data Advice { now: Moment, slices: List<SoilSlice> }

// Takes a survey of the whole record. Returns none if it has no reading by the end of `last_day`.
pub fn Advice.of(survey: Survey, given: [Given], last_day: Date?) -> Advice? {
  now = try latest_time(survey, last_day)
  rooted = survey.layers.filter(layer => not probes.is_below_roots(layer.probe.depth, survey.roots))
  depths = rooted.map(layer => layer.probe.depth)
  root_zone = List.filled_by(rooted.size, index => {
    layer = rooted[index]
    SoilSlice {
      depth: layer.probe.depth,
      thickness: slices.thickness(depths, index, survey.roots),
      moisture: layer.probe.latest_reading(now, longest_age)?.moisture,
      levels: targets.choose(layer.levels, given.first_where(row => row.depth == depths[index])),
    }
  })

  Advice { now, slices: root_zone }
}

fn latest_time(survey: Survey, last_day: Date?) -> Moment? {
  times = survey.layers.filter_map(layer => {
    layer.probe.readings.last_where(reading => not is_after(reading.at, last_day))?.at
  })

  times.max()
}

fn is_after(at: Moment, last_day: Date?) -> Bool {
  last_day is some(day) and at >= day.start_of_day() + 24h
}
