// Puts the chart together, from back to front.
import markup
import time
import ./lanes
import ./layout { Layout, Period, left, right, width }
import ./marks
import ./probes { Depth }
import ./summary
import ./survey { Survey }
import ./svg { Point }
import ./time_axis

const margin = 24.0

pub fn draw(survey: Survey, period: Period) -> Text {
  plan = Layout(survey.layers, period)
  height = plan.bottom + 84.0
  title = "Soil moisture, {time.date(period.from)} to {time.date(period.until - 1s)}"
  var parts: List<Html> = [
    svg.rectangle("paper", Point(0.0, 0.0), Point(width, height)),
    svg.text("heading", Point(margin, 44.0), title),
    svg.text("headline", Point(margin, 68.0), summary.headline(survey)),
    ground(plan, survey.roots),
    time_axis.draw(plan),
  ]
  for index, layer in survey.layers {
    parts.push(lanes.draw(layer, plan.lanes[index], period, survey.roots))
  }

  parts.push(marks.draw(survey, plan))
  svg.document(title, width, height, parts)
}

fn ground(plan: Layout, roots: Depth) -> Html {
  Html.join(plan.lanes.map(lane => {
    class = if probes.is_below_roots(lane.depth, roots) { "subsoil" } else { "root-zone" }
    svg.rectangle(class, Point(left, lane.top), Point(right, lane.bottom))
  }))
}
