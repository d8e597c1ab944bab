// Measures how fast the soil at a probe has been drying.
import ./gaps
import ./probes { Moisture, Points }
import ./rises { Rise }
import ./traces { Trace }
import ./waterings { Watering }

// Points a day. The third place holds a median that falls between two hundredths.
pub type DailyUse = Decimal(3)

const fewest_spans = 2
const most_spans = 7

// Use is looked for this many spans back, and only further if that leaves too few.
const usual_reach = 7
const longest_reach = 28

// The soil may still be wetting or draining for this long after water comes.
const drainage_time = 24h

// Of the last 28 spans with both ends above the level, one fell no faster than this, and one no
// slower.
pub spec fn is_seen_above(use: DailyUse, level: Moisture, trace: Trace, latest: Moment) -> Bool {
  (any back in 0..28 {
    fall_above(level, trace, latest - 24h * back) is some(low) and 10 * low.units <= use.units
  })
    and any back in 0..28 {
      fall_above(level, trace, latest - 24h * back) is some(high) and use.units <= 10 * high.units
    }
}

spec fn fall_above(level: Moisture, trace: Trace, end: Moment) -> Points? {
  first = try trace.latest_reading(end - 24h, 90m)
  last = try trace.latest_reading(end, 90m)
  if first.moisture <= level or last.moisture <= level { return none }
  first.moisture - last.moisture
}

// Returns the median fall of the latest 24-hour spans before `latest` that were neither disturbed
// nor thirsty, if there are enough.
pub fn measure(
  trace: Trace,
  latest: Moment,
  thirsty: Moisture,
  log: [Watering],
  rises: [Rise],
) -> DailyUse? {
  claim if result is some(use) { is_seen_above(use, thirsty, trace, latest) }

  for reach in [usual_reach, longest_reach] {
    ends = List.filled_by(reach, days => latest - 24h * days)
    falls = ends.filter_map(end => {
      if is_disturbed(end - 24h, end, log, rises) { none } else { fall(trace, end, thirsty) }
    })

    prove every drop in falls {
      any end in ends { fall(trace, end, thirsty) == drop }
    }

    if falls.size >= fewest_spans { return median(falls.first_items(most_spans)) }
  }

  none
}

fn is_disturbed(start: Moment, end: Moment, log: [Watering], rises: [Rise]) -> Bool {
  since = start - drainage_time
  log.any(entry => since <= entry.end and entry.start <= end)
    or rises.any(rise => since <= rise.arrival.at <= end)
}

// Thirsty vines drink slowly, which says nothing about how fast they will once they're watered.
fn fall(trace: Trace, end: Moment, thirsty: Moisture) -> Points? {
  first = try trace.latest_reading(end - 24h, gaps.longest_interval)
  last = try trace.latest_reading(end, gaps.longest_interval)
  if min(first.moisture, last.moisture) <= thirsty { none } else { first.moisture - last.moisture }
}

fn median(falls: [Points]) -> DailyUse {
  claim any low in falls { 10 * low.units <= result.units }
  claim any high in falls { result.units <= 10 * high.units }

  ordered = falls.sorted()
  DailyUse.units(5 * (ordered[(ordered.size - 1) / 2] + ordered[ordered.size / 2]).units)
}
