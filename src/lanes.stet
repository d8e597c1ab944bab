// Draws one probe's lane.
import markup
import ./gaps
import ./layout { Lane, left, right, x_of }
import ./levels { Level, Levels }
import ./periods { Period }
import ./probes { Depth, Points, Reading }
import ./sheet { time_text }
import ./summary
import ./survey { Layer }
import ./svg { Point }

pub fn draw(layer: Layer, lane: Lane, period: Period, roots: Depth) -> Html {
  readings = layer.trace.readings[..]
  Html.join([
    shading(layer.levels, readings, lane, period),
    svg.line("rule", Point(left, lane.bottom), Point(right, lane.bottom)),
    svg.text("depth end", Point(left - 34.0, lane.center() + 5.0), "{lane.depth} cm"),
    if readings.is_empty() {
      svg.text("faint middle", Point((left + right) / 2.0, lane.center() + 4.0), "no readings")
    } else {
      Html.join([moisture_axis(lane), curve(readings, lane, period)])
    },
    both_levels(layer.levels, lane, period, roots),
    noise_note(layer, lane),
  ])
}

// It goes in the padding above the trace.
fn noise_note(layer: Layer, lane: Lane) -> Html {
  warning = summary.noise_warning(layer) else return ""
  svg.text("aside end", Point(right - 6.0, lane.top + 14.0), warning)
}

// Shades the range between the levels, and any time that was spent below it.
fn shading(known: Levels, readings: [Reading], lane: Lane, period: Period) -> Html {
  thirsty = known.thirsty else return ""
  floor = lane.y(thirsty.moisture)
  var parts = List<Html>()
  if known.full is some(full) {
    parts.push(svg.rectangle("range", Point(left, lane.y(full.moisture)), Point(right, floor)))
  }

  for stretch in gaps.stretches(readings) {
    for run in outline(stretch, lane, period).chunks_by(point => point.y > floor) {
      if run[0].y <= floor { continue }
      var corners = copy run
      corners.extend([Point(run[run.size - 1].x, floor), Point(run[0].x, floor)])
      parts.push(svg.polyline("thirst", corners))
    }
  }

  Html.join(parts)
}

// `label_offset` keeps the two labels apart when the levels are close.
table Bound | sign: Str          | label_offset: F64 {
  full      | "drainage stopped" | 0.0
  thirsty   | "uptake slowed"    | 8.0
}

// A level that the record doesn't reveal gets a note in the margin, and no line.
fn both_levels(known: Levels, lane: Lane, period: Period, roots: Depth) -> Html {
  full = match known.full {
    some(level) => level_line(:full, level, lane, period)
    none => unrevealed(:full, lane.top + 14.0)
  }

  if probes.is_below_roots(lane.depth, roots) { return full }
  thirsty = match known.thirsty {
    some(level) => level_line(:thirsty, level, lane, period)
    none => unrevealed(:thirsty, lane.bottom - 7.0)
  }

  Html.join([full, thirsty])
}

fn unrevealed(bound: Bound, y: F64) -> Html {
  svg.text("faint aside", Point(right + 8.0, y), summary.level_text(bound.name, none))
}

fn level_line(bound: Bound, level: Level, lane: Lane, period: Period) -> Html {
  end = Point(right, lane.y(level.moisture))
  label = summary.level_text(bound.name, level.moisture)
  var parts: List<Html> = [
    svg.line("{bound.name} level", Point(left, end.y), end),
    svg.text("{bound.name} label", end.moved(8.0, bound.label_offset), label),
  ]
  for reading in level.evidence.filter(one => period.has(one.at)) {
    ring = svg.circle(
      "{bound.name} ring",
      Point(x_of(reading.at, period), lane.y(reading.moisture)),
      4.5,
    )
    parts.push(svg.with_tooltip("{bound.sign} around {time_text(reading.at)}", [ring]))
  }

  Html.join(parts)
}

fn moisture_axis(lane: Lane) -> Html {
  step = [2, 5, 10].first_where(points => F64(points) * lane.scale >= 22.0) else 20
  var ticks = List<Html>()
  for percent in 0..=100 by step {
    at = Point(left, lane.y(Points(percent)))
    if lane.top + 7.0 <= at.y <= lane.bottom - 7.0 {
      ticks.push(svg.line("rule", at.moved(-3.0, 0.0), at))
      ticks.push(svg.text("small faint end", at.moved(-5.0, 3.5), "{percent}%"))
    }
  }

  Html.join(ticks)
}

// The line breaks at each gap in the record.
fn curve(readings: [Reading], lane: Lane, period: Period) -> Html {
  Html.join(gaps.stretches(readings)
    .map(stretch => { svg.polyline("trace", outline(stretch, lane, period)) }))
}

// Keeps the driest and the wettest reading in each column of pixels, so that a long record makes a
// small file and loses no peak.
fn outline(stretch: [Reading], lane: Lane, period: Period) -> List<Point> {
  all = stretch.map(reading => Point(x_of(reading.at, period), lane.y(reading.moisture)))

  // A line needs two points, even to show as a dot.
  var kept: List<Point> = [all[0]]
  for column in all.chunks_by(point => point.x.floor()) {
    wettest = column.find_min_by(point => point.y) else panic("no chunk is empty")
    driest = column.find_max_by(point => point.y) else panic("no chunk is empty")
    kept.push(column[min(wettest, driest)])
    if wettest != driest { kept.push(column[max(wettest, driest)]) }
  }

  kept
}
