// The key below the chart.
import markup
import ./marks
import ./svg { Point }

table Entry   | label: Str                 | width: F64 {
  watering    | "watering arrives"         | 150.0
  rain        | "rain arrives"             | 125.0
  range       | "between full and thirsty" | 190.0
  thirst      | "below thirsty"            | 130.0
  evidence    | "where a level was read"   | 180.0
  lost        | "sank below the roots"     | 170.0
  unexplained | "unexplained rise"         | 150.0
}

pub fn draw(start: Point) -> Html {
  var parts = List<Html>(), at = start.moved(12.0, 0.0)
  for entry in Entry.all {
    parts.push(symbol(entry, at))
    parts.push(svg.text("key", at.moved(18.0, 4.0), entry.label))
    at = at.moved(entry.width, 0.0)
  }

  svg.with_tooltip("Key", parts)
}

fn symbol(entry: Entry, at: Point) -> Html {
  match entry {
    :watering | :rain => Html.join([
      svg.line("{entry.name} link", at.moved(-4.0, -9.0), at.moved(4.0, 9.0)),
      svg.circle("{entry.name} arrival", at, 3.5),
    ])
    :range | :thirst => svg.rectangle(entry.name, at.moved(-11.0, -7.0), at.moved(11.0, 7.0))
    :evidence => Html.join([
      svg.circle("full ring", at.moved(-6.0, 0.0), 4.5),
      svg.circle("thirsty ring", at.moved(6.0, 0.0), 4.5),
    ])
    :lost => marks.loss_flag(at.moved(3.0, -12.0), is_labeled: false)
    :unexplained => marks.unexplained_mark(at.moved(10.0, 16.0))
  }
}
