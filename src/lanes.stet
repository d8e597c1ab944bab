// Draws one probe's lane.
import markup
import ./layout { Lane, Period, left, right }
import ./probes { Points, Reading }
import ./survey { Layer }
import ./svg { Point }

pub fn draw(layer: Layer, lane: Lane, period: Period) -> Html {
  readings = period.visible(layer.probe.readings)
  Html.join([
    svg.line("rule", Point(left, lane.bottom), Point(right, lane.bottom)),
    svg.text("depth end", Point(left - 34.0, lane.center() + 5.0), "{lane.depth} cm"),
    if readings.is_empty() {
      svg.text("faint middle", Point((left + right) / 2.0, lane.center() + 4.0), "no readings")
    } else {
      Html.join([moisture_axis(lane), curve(readings, lane, period)])
    },
  ])
}

fn moisture_axis(lane: Lane) -> Html {
  step = [2, 5, 10].first_where(points => F64(points) * lane.scale >= 22.0) else 20
  var ticks = List<Html>()
  for percent in 0..=100 by step {
    at = Point(left, lane.y(Points(percent)))
    if lane.top + 7.0 <= at.y <= lane.bottom - 7.0 {
      ticks.push(svg.line("rule", at.moved(-3.0, 0.0), at))
      ticks.push(svg.text("small faint end", at.moved(-5.0, 3.5), "{percent}%"))
    }
  }

  Html.join(ticks)
}

// The line breaks at each gap in the record.
fn curve(readings: [Reading], lane: Lane, period: Period) -> Html {
  Html.join(probes.stretches(readings)
    .map(stretch => { svg.polyline("trace", outline(stretch, lane, period)) }))
}

// Keeps the driest and the wettest reading in each column of pixels, so that a long record makes a
// small file and loses no peak.
fn outline(stretch: [Reading], lane: Lane, period: Period) -> List<Point> {
  all = stretch.map(reading => Point(period.x(reading.at), lane.y(reading.moisture)))

  // A line needs two points, even to show as a dot.
  var kept: List<Point> = [all[0]]
  for column in all.chunks_by(point => point.x.floor()) {
    wettest = column.find_min_by(point => point.y) else panic("no chunk is empty")
    driest = column.find_max_by(point => point.y) else panic("no chunk is empty")
    kept.push(column[min(wettest, driest)])
    if wettest != driest { kept.push(column[max(wettest, driest)]) }
  }

  kept
}
