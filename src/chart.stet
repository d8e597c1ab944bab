// Puts the chart together, from back to front.
import markup
import time
import ./ground
import ./lanes
import ./layout { Layout, left, margin, width }
import ./legend
import ./marks
import ./periods { Period }
import ./summary
import ./survey { Survey }
import ./svg { Point }
import ./time_axis

// The survey has already been narrowed to the period.
pub fn draw(survey: Survey, period: Period) -> Text {
  plan = Layout(survey.layers, period)
  height = plan.bottom + 84.0
  title = "Soil moisture, {time.date(period.from)} to {time.date(period.until - 1s)}"
  var parts: List<Html> = [
    svg.rectangle("paper", Point(0.0, 0.0), Point(width, height)),
    svg.text("heading", Point(margin, 44.0), title),
    svg.text("headline", Point(margin, 68.0), summary.headline(survey)),
    ground.draw(plan, survey.roots),
    time_axis.nights(plan),
    time_axis.draw(plan),
  ]
  for index, layer in survey.layers {
    parts.push(lanes.draw(layer, plan.lanes[index], period, survey.roots))
  }

  parts.push(marks.draw(survey, plan))
  parts.push(legend.draw(Point(left, plan.bottom + 54.0)))
  svg.document(title, width, height, parts)
}
