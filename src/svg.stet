// The shapes that the chart is made of. Their classes are in style.html.
import markup

pub data Point { x: F64, y: F64 }

pub fn Point.new(x: F64, y: F64) -> Point { Point { x, y } }
pub fn Point.moved(self, across: F64, down: F64) -> Point { Point(@x + across, @y + down) }

const style: Html = embed "style.html"

fn px(length: F64) -> Text { length.to_fixed(1).trim_suffix(".0") }

pub fn document(title: Str, width: F64, height: F64, parts: [Html]) -> Text {
  picture: Html = """
    <svg xmlns="http://www.w3.org/2000/svg" width="{px(width)}" height="{px(height)}" viewBox="0 0 {px(width)} {px(height)}">
    <title>{title}</title>
    {style}{parts}</svg>

    """
  picture.xml()
}

pub fn line(class: Str, from: Point, to: Point) -> Html { polyline(class, [from, to]) }

pub fn polyline(class: Str, points: [Point]) -> Html {
  pairs = points.map(point => "{px(point.x)},{px(point.y)}").join(" ")
  "<polyline class=\"{class}\" points=\"{pairs}\"/>\n"
}

pub fn rectangle(class: Str, top_left: Point, bottom_right: Point) -> Html {
  (x, y) = (px(top_left.x), px(top_left.y))
  (width, height) = (px(bottom_right.x - top_left.x), px(bottom_right.y - top_left.y))
  "<rect class=\"{class}\" x=\"{x}\" y=\"{y}\" width=\"{width}\" height=\"{height}\"/>\n"
}

pub fn text(class: Str, at: Point, words: Str) -> Html {
  "<text class=\"{class}\" x=\"{px(at.x)}\" y=\"{px(at.y)}\">{words}</text>\n"
}

pub fn circle(class: Str, center: Point, radius: F64) -> Html {
  "<circle class=\"{class}\" cx=\"{px(center.x)}\" cy=\"{px(center.y)}\" r=\"{px(radius)}\"/>\n"
}

pub fn with_tooltip(words: Str, parts: [Html]) -> Html {
  "<g><title>{words}</title>\n{parts}</g>\n"
}
