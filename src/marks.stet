// Draws what goes over the lanes: the log, the links between arrivals, and the flags.
import markup
import ./fronts { Front }
import ./layout { Layout, left, right, surface, x_of }
import ./probes { Depth }
import ./rises { Rise }
import ./summary
import ./survey { Survey }
import ./svg { Point }
import ./waterings { Watering }

// The width of a label, in pixels.
const label_room = 48.0

pub fn draw(survey: Survey, plan: Layout) -> Html {
  largest = survey.fronts.filter_map(front => front.watering.amount).max_by(mm => mm) else 0.0
  var parts = List<Html>()
  for index, front in survey.fronts {
    has_room = has_room_for_labels(survey.fronts, index, plan)
    shapes = log_entry(front.watering, largest, plan, has_room)
      + links(front, plan)
      + loss(front, survey.roots, plan, has_room)
      + arrivals(front, plan, has_room)
    if not shapes.is_empty() {
      parts.push(svg.with_tooltip(summary.front_line(front, survey), shapes))
    }
  }

  for rise in survey.unexplained {
    if plan.period.has(rise.arrival.at) {
      mark = unexplained_mark(place_of(rise, plan))
      parts.push(svg.with_tooltip(summary.unexplained_line(rise), [mark]))
    }
  }

  Html.join(parts)
}

// Where fronts crowd together, only one that stands out from its neighbors is labeled.
fn has_room_for_labels(fronts: [Front], index: Int, plan: Layout) -> Bool {
  x = x_of(fronts[index].watering.start, plan.period)
  for other, rival in fronts {
    is_near = other != index and (x_of(rival.watering.start, plan.period) - x).abs() < label_room
    if is_near and prominence(rival) >= prominence(fronts[index]) { return false }
  }

  true
}

fn prominence(front: Front) -> (F64, Int) { (front.watering.amount else 0.0, front.rises.size) }

fn place_of(rise: Rise, plan: Layout) -> Point {
  lane = plan.lanes.first_where(one => one.depth == rise.depth) else panic("every probe has a lane")
  Point(x_of(rise.arrival.at, plan.period), lane.y(rise.arrival.moisture))
}

// A bar that's as wide as the watering was long, and as tall as its amount.
fn log_entry(watering: Watering, largest: F64, plan: Layout, has_room: Bool) -> List<Html> {
  if not plan.period.overlaps(watering.start, watering.end) { return [] }
  from = max(x_of(watering.start, plan.period), left) - 1.5
  to = min(x_of(watering.end, plan.period), right) + 1.5
  top = surface - (watering.amount.map(amount => max(amount / largest * 42.0, 2.0)) else 12.0)
  kind = watering.kind.name
  bar = svg.rectangle("{kind} bar", Point(from, top), Point(to, surface))
  if not has_room { return [bar] }
  label = watering.amount_text() else kind
  [bar, svg.text("{kind} label middle", Point((from + to) / 2.0, top - 5.0), label)]
}

// A link is dotted where it passes a probe that didn't see the water.
fn links(front: Front, plan: Layout) -> List<Html> {
  inlet = Point(x_of(front.watering.start, plan.period), surface)
  front.rises.filter_map(rise => {
    above = front.rise_above(rise)
    (from, to) = (above.map(upper => place_of(upper, plan)) else inlet, place_of(rise, plan))
    if max(from.x, to.x) < left or min(from.x, to.x) > right { return none }
    upper_depth = above.map(upper => Int(upper.depth)) else 0
    skips = plan.lanes.any(lane => upper_depth < lane.depth < rise.depth)
    class = "{front.watering.kind.name} {if skips { "link dotted" } else { "link" }}"
    svg.line(class, cut_at_edge(from, to), cut_at_edge(to, from))
  })
}

// Slides one end of a line toward the other, until it's within the period.
fn cut_at_edge(end: Point, other: Point) -> Point {
  x = end.x.clamp(left, right)
  if x == end.x { return end }
  Point(x, end.y + (other.y - end.y) * (x - end.x) / (other.x - end.x))
}

fn arrivals(front: Front, plan: Layout, has_room: Bool) -> List<Html> {
  var shapes = List<Html>()
  for same_probe in front.rises.chunks_by(rise => rise.depth) {
    for index, rise in same_probe {
      if not plan.period.has(rise.arrival.at) { continue }
      at = place_of(rise, plan)
      shapes.push(svg.circle("{front.watering.kind.name} arrival", at, 3.5))
      if has_room and index == 0 { shapes.push(delay_label(front.watering, rise, at)) }
    }
  }

  shapes
}

// The label goes to the left, away from the climb, unless the axis is there.
fn delay_label(watering: Watering, rise: Rise, at: Point) -> Html {
  class = "{watering.kind.name} delay small"
  delay = summary.delay_text(rise.arrival.at - watering.start)
  if at.x - label_room < left { return svg.text(class, at.moved(8.0, 3.0), delay) }
  svg.text("{class} end", at.moved(-6.0, -6.0), delay)
}

fn loss(front: Front, roots: Depth, plan: Layout, has_room: Bool) -> List<Html> {
  rise = front.loss(roots) else return []
  if plan.period.has(rise.arrival.at) { [loss_flag(place_of(rise, plan), has_room)] } else { [] }
}

// An arrowhead that hangs below the point.
pub fn loss_flag(at: Point, is_labeled: Bool) -> Html {
  arrow = svg.polyline("lost flag", [at.moved(-7.0, 6.0), at.moved(7.0, 6.0), at.moved(0.0, 19.0)])
  if not is_labeled { return arrow }
  Html.join([arrow, svg.text("lost label", at.moved(9.0, 18.0), "lost")])
}

// A pin that stands on the point.
pub fn unexplained_mark(at: Point) -> Html {
  head = at.moved(-8.0, -17.0)
  Html.join([
    svg.line("unexplained link", at, head),
    svg.circle("unexplained flag", head, 8.0),
    svg.text("query middle", head.moved(0.0, 4.3), "?"),
  ])
}
