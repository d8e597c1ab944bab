// Draws the soil behind the lanes, and a vine in the margin whose roots show where the root zone
// ends.
import markup
import ./layout { Layout, margin, right, surface }
import ./probes { Depth }
import ./svg { Point }

const vine_x = 42.0

pub fn draw(plan: Layout, roots: Depth) -> Html {
  root_tips =
    plan.lanes.first_where(lane => probes.is_below_roots(lane.depth, roots))?.top else plan.bottom
  Html.join([
    svg.rectangle("root-zone", Point(margin, surface), Point(right, root_tips)),
    svg.rectangle("subsoil", Point(margin, root_tips), Point(right, plan.bottom)),
    svg.line("wood", Point(margin, surface), Point(right, surface)),
    svg.line("wood dashed", Point(margin, root_tips), Point(right, root_tips)),
    svg.text("small aside", Point(margin + 3.0, root_tips + 13.0), "roots end at {roots} cm"),
    root_system(root_tips),
    vine(Point(vine_x, surface)),
  ])
}

// A wandering main root, with side roots that shorten toward its tip.
fn root_system(tips: F64) -> Html {
  var main_root = List<Point>(), parts = List<Html>(), y = surface, side = 1.0
  while y < tips - 12.0 {
    fork = Point(vine_x + 2.5 * ((y - surface) / 19.0).sin(), y)
    reach = side * (4.0 + 8.0 * (tips - y) / (tips - surface) + 2.5 * y.sin())
    side_root = [fork, fork.moved(reach * 0.7, 5.0), fork.moved(reach, 12.0)]
    parts.push(svg.polyline("wood faded", side_root))
    main_root.push(fork)
    side = -side
    y += 11.0
  }

  main_root.push(Point(vine_x, tips))
  parts.push(svg.polyline("wood root", main_root))
  Html.join(parts)
}

fn vine(foot: Point) -> Html {
  bends = [(0.0, 0.0), (2.0, -14.0), (-2.0, -28.0), (1.0, -41.0), (12.0, -46.0), (44.0, -45.0)]
  var parts: List<Html> = [svg.polyline("wood trunk", bends.map(((x, y)) => foot.moved(x, y)))]
  for (x, y) in [(-6.0, -48.0), (5.0, -55.0), (19.0, -54.0), (33.0, -55.0), (46.0, -50.0)] {
    parts.push(svg.circle("leaf", foot.moved(x, y), 9.0))
  }

  for row in 0..3 {
    for grape in 0..3 - row {
      at = foot.moved(20.0 + 3.0 * F64(row) + 6.0 * F64(grape), 5.5 * F64(row) - 39.0)
      parts.push(svg.circle("grape", at, 3.0))
    }
  }

  Html.join(parts)
}
