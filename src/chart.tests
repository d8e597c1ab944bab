import ./field
import ./helpers { hour, probe_through, watering_at, with_gap }
import ./probes { Depth, Probe, Reading }
import ./rise_noise
import ./rises
import ./traces { Trace }
import ./waterings { Watering }

// Leaves out the key, which has one of every symbol.
fn chart_of(stack: [Probe], log: [Watering] = [], roots: Depth = field.roots) -> Text {
  picture = draw(Survey(stack, log, roots, 1), Period { from: hour(0), until: hour(24 * 40) })
  picture.cut_text("<title>Key<").0
}

// Returns the lines of the SVG that draw something of this class.
fn shapes(picture: Str, class: Str) -> List<Text> {
  picture.lines().filter(line => line.contains("class=\"{class}\"")).map(line => "{line}")
}

fn attribute(shape: Str, name: Str) -> Str {
  (shape.cut_text(" {name}=\"").1 else panic("the attribute is missing")).cut('"').0
}

fn number(digits: Str) -> F64 { digits.to_float() else panic("that isn't a number") }

fn heights(polyline: Str) -> List<F64> {
  attribute(polyline, "points").words().map(pair => number(pair.cut(',').1 else ""))
}

test "each trace lies wholly above the next deeper one" {
  picture = chart_of(field.record(0))
  traces = shapes(picture, "trace").map(shape => heights(shape))
  expect traces.size == 5
  for index in 1..5 {
    lowest = traces[index - 1].max_by(y => y) else panic("the trace is empty")
    expect traces[index].all(y => y > lowest)
  }

  expect shapes(picture, "depth end")
      .map(label => "{(label.cut('>').1 else "").cut(' ').0}")
      .join(" ")
    == "10 30 50 70 100"
}

test "all lanes have the same scale" {
  stack = [probe_through([(0, 30.0), (900, 10.0)], 30), probe_through([(0, 30.0), (900, 26.0)], 60)]
  traces = shapes(chart_of(stack), "trace").map(shape => heights(shape))
  expect traces.map(trace => (trace[trace.size - 1] - trace[0]).to_fixed(1)) == ["135.0", "27.0"]
}

test "a gap breaks the trace, and a dead probe keeps its lane" {
  broken = with_gap(probe_through([(0, 20.0), (100, 20.0)]), 30, 60)
  picture = chart_of([broken, Probe { depth: 60, readings: [] }])
  expect shapes(picture, "trace").size == 2
  expect picture.contains(">no readings<")
}

test "the range is shaded between the two levels, where both are known" {
  picture = chart_of(field.record(0))
  (full, thirsty) = (shapes(picture, "full level"), shapes(picture, "thirsty level"))
  ranges = shapes(picture, "range")
  expect (full.size, thirsty.size, ranges.size) == (5, 3, 3)
  for index, range in ranges {
    top = number(attribute(range, "y"))
    expect top == heights(full[index])[0]
    expect (top + number(attribute(range, "height")) - heights(thirsty[index])[0]).abs() < 0.15
  }

  expect picture.count(">thirsty not revealed<") == 1
}

test "levels that aren't revealed aren't drawn" {
  picture = chart_of([probe_through([(0, 30.0), (900, 15.0)])])
  expect shapes(picture, each("full level", "thirsty level", "range", "thirst")).is_empty()
  expect picture.contains(">full not revealed<") and picture.contains(">thirsty not revealed<")
}

test "every arrival is linked, and every loss and unexplained rise is flagged" {
  picture = chart_of(field.record(0), field.log())
  expect shapes(picture, each("watering arrival", "watering link")).size == 12
  expect shapes(picture, each("rain arrival", "rain link", "rain bar")).size == 2
  expect shapes(picture, "lost flag").size == 2
  expect shapes(picture, "unexplained flag").size == 1
}

test "each link starts where the one above it ended" {
  links = shapes(chart_of(field.record(0), field.log()[..1]), "watering link")
  ends = links.map(link => attribute(link, "points").words().map(pair => "{pair}"))
  expect ends.size == 5
  for index in 1..5 { expect ends[index][0] == ends[index - 1][1] }
}

test "a link that passes a silent probe is dotted" {
  silent = probe_through([(0, 20.0), (50, 20.0)], 10)
  deeper = probe_through([(0, 20.0), (6, 20.0), (7, 25.0), (50, 25.0)], 30)
  picture = chart_of([silent, deeper], [watering_at(5)])
  expect shapes(picture, "watering link dotted").size == 1
  expect shapes(picture, "watering link").is_empty()
}

test "the root line has just the probes below the roots under it" {
  (roots, count) = each((5, 5), (70, 1), (80, 1), (100, 0))
  picture = chart_of(field.record(0), roots: Depth(roots))
  line = heights(shapes(picture, "wood dashed")[0])[0]
  expect shapes(picture, "trace").count(shape => heights(shape)[0] > line) == count
}

test "every class has a style" {
  survey = Survey(field.record(0), field.log(), field.roots, 1)
  picture = draw(survey, Period { from: hour(0), until: hour(24 * each(5, 40)) })
  for shape in picture.lines().filter(line => line.contains(" class=")) {
    for class in attribute(shape, "class").words() {
      expect picture.contains(".{class} ") or picture.contains(".{class},")
    }
  }
}

test "a close-up keeps the whole record's levels, and cuts links at its edges" {
  var survey = Survey(field.record(0), field.log(), field.roots, 1)
  day = each(28, 29)
  period = Period { from: hour(24 * day), until: hour(24 * day + 24) }
  survey.narrow_to(period)
  picture = draw(survey, period)
  expect picture.contains(">1 watering and 0 rains logged.") and picture.contains(" 0 unexplained")
  expect shapes(picture, "thirsty level").size == 3
  expect shapes(picture, "night").size == 2
  for link in shapes(picture, "watering link") {
    expect attribute(link, "points")
      .words()
      .all(pair => left <= number(pair.cut(',').0) <= layout.right)
  }
}

test "of two entries close together, the larger is labeled" {
  log = [Watering { ..watering_at(5), amount: 2.0 }, Watering { ..watering_at(9), amount: 30.0 }]
  picture = chart_of([probe_through([(0, 20.0), (50, 20.0)])], log)
  expect picture.contains(">30 mm<") and not picture.contains(">2 mm<")
}

type Hours = Int where 1 <= it <= 60
type Percent = Int where 0 <= it <= 100

// Two probes move steadily to these moistures. A watering may be logged at the start.
data Leg { hours: Hours, upper: Percent, lower: Percent, is_watered: Bool, is_recorded: Bool }

fn probe_along(legs: [Leg], depth: Depth, moisture: fn(Leg) -> Int) -> Probe {
  var corners: List<(Int, F64)> = [(0, 20.0)], now = 0
  for leg in legs {
    now += leg.hours
    corners.push((now, F64(moisture(leg))))
  }

  var probe = probe_through(corners, depth)
  for index, leg in legs {
    if not leg.is_recorded {
      probe = with_gap(probe, corners[index].0, corners[index + 1].0)
    }
  }

  probe
}

fn log_along(legs: [Leg]) -> List<Watering> {
  var log = List<Watering>(), now = 0
  for leg in legs {
    if leg.is_watered { log.push(watering_at(now)) }
    now += leg.hours
  }

  log
}

// This many fit in the 40 days that `chart_of` shows.
type Legs = List<Leg> where it.size <= 15

test "on any record, each rise is drawn once, as an arrival or as unexplained" (legs: Legs) {
  stack = [probe_along(legs, 30, leg => leg.upper), probe_along(legs, 90, leg => leg.lower)]
  picture = chart_of(stack, log_along(legs))
  expect shapes(picture, "watering arrival").size + shapes(picture, "unexplained flag").size
    == stack.sum(probe => rises.find(Trace.of(probe), rise_noise.least_rise(probe, 1)).size)
  expect not picture.contains("NaN")
}

test "on any record, nothing is lost if the probe below the roots never moved" (legs: Legs) {
  stack = [
    probe_along(legs, 30, leg => leg.upper),
    probe_along(legs, 80, leg => leg.lower),
    probe_along(legs, 81, _ => 20),
  ]
  expect shapes(chart_of(stack, log_along(legs), roots: 80), "lost flag").is_empty()
}

test "a watering at the left edge is labeled, and its bar is finite however huge it was" {
  probe = probe_through([(0, 20.0), (1, 25.0), (50, 25.0)])
  picture = chart_of([probe], [Watering { ..watering_at(0), amount: 1.0e308 }])
  expect shapes(picture, "watering delay small").size == 1
  expect attribute(shapes(picture, "watering bar")[0], "height") == "42"
}

fn close_up(take survey: Survey, first_day: Int, end_day: Int) -> Text {
  period = Period { from: hour(24 * first_day), until: hour(24 * end_day) }
  survey.narrow_to(period)
  draw(survey, period).cut_text("<title>Key<").0
}

type Cut = Int where 1 <= it <= 4

fn expect_shared_marks(survey: Survey, cut: Int) {
  (whole, before, after) =
    (close_up(survey, 0, 40), close_up(survey, 0, cut), close_up(survey, cut, 40))
  for class in ["watering arrival", "rain arrival", "unexplained flag", "lost flag"] {
    expect shapes(before, class).size + shapes(after, class).size == shapes(whole, class).size
  }
}

test "however a record is cut in two, each mark is in one of the close-ups" (legs: Legs, cut: Cut) {
  stack = [probe_along(legs, 30, leg => leg.upper), probe_along(legs, 90, leg => leg.lower)]
  expect_shared_marks(Survey(stack, log_along(legs), field.roots, 1), cut)
}

test "on whichever day the simulated season is cut, each mark is in one of the close-ups" {
  expect_shared_marks(Survey(field.record(0), field.log(), field.roots, 1), each(1..40))
}

test "a close-up of a watering's last step has no bar for it, and only that link" {
  stack = [(10, 6), (50, 20), (90, 50)].map(((depth, start)) => {
    probe_through([(0, 20.0), (start, 20.0), (start + 1, 25.0), (90, 25.0)], Depth(depth))
  })

  picture = close_up(Survey(stack, [watering_at(5)], field.roots, 1), 2, 3)
  expect shapes(picture, "watering bar").is_empty()
  expect shapes(picture, each("watering link", "watering arrival", "lost flag")).size == 1
}

test "a noisy probe's lane says so, in a close-up too, and no other lane does" {
  var stack = field.record(0)
  stack[2] = field.record(0, noise: 0.33)[2]
  picture = close_up(Survey(stack, field.log(), field.roots, 1), 0, each(1, 40))
  [note] = shapes(picture, "aside end") else panic("there's one note")
  expect note.contains(">noisy, so rises under 2.0 points are ignored<")
  (y, traces) = (number(attribute(note, "y")), shapes(picture, "trace"))
  expect heights(traces[1]).all(above => above < y) and heights(traces[2]).all(below => y < below)
}

type Hour = Int where 0 <= it <= 200
type Day = Int where 0 <= it <= 8
type Length = Int where 1 <= it <= 12

// A probe that's read every hour from `first`, for `span` hours and 40 more, but for one outage.
data Service { first: Length, span: Hour, outage: Hour, length: Length, rises_at: Hour }

fn Service.has_reading(self, at: Int) -> Bool {
  @first <= at <= @first + @span + 40 and not (@outage < at < @outage + @length)
}

fn Service.probe(self, depth: Depth) -> Probe {
  hours = List.filled_by(260, at => at).filter(at => @has_reading(at))
  readings =
    hours.map(at => Reading { at: hour(at), moisture: if at < @rises_at { 20 } else { 25 } })
  Probe { depth, readings }
}

fn Service.watches(self, from: Int, until: Int) -> Bool {
  is_out = @length > 6 and @outage < until and from < @outage + @length
  (any at in 0..=from { @has_reading(at) })
    and (any at in until..260 { @has_reading(at) })
    and not is_out
}

type Starts = List<Hour> where it.size <= 4

fn expect_honest_output(deep: [Service], starts: [Int], first_day: Int, days: Int) {
  var stack: List<Probe> = [probe_through([(0, 20.0), (260, 20.0)], field.roots)]
  for index, service in deep { stack.push(service.probe(Depth(90 + index))) }
  var survey = Survey(stack, starts.map(start => watering_at(start)), field.roots, 1)
  period = Period { from: hour(24 * first_day), until: hour(24 * (first_day + days)) }
  survey.narrow_to(period)
  (words, picture) = (summary.text(survey), draw(survey, period))
  can_see =
    deep.any(one => any at in 24 * first_day..24 * (first_day + days) { one.has_reading(at) })
  expect words.contains("losses can't be seen") == not can_see

  lines = words.lines().filter(line => line.contains(" watering: "))
  expect lines.size == survey.fronts.size
  var count = 0
  for index, line in lines {
    entry = survey.fronts[index].watering
    start = (entry.start - hour(0)).seconds() / 3600
    is_settled = line.ends_with("; water lost below the roots")
      or deep.any(service => service.watches(start, start + 1 + 72))
    expect line.ends_with("; couldn't be checked for loss") == (can_see and not is_settled)
    if can_see and not is_settled { count += 1 }
    if period.overlaps(entry.start, entry.end) {
      expect picture.contains("<title>{escaped(line)}<")
    }
  }

  headline = words.cut('\n').0
  expect picture.contains(">{escaped(headline)}<")
  expect headline.contains("checked") == (count > 0)
  expect count == 0 or headline.contains(" below the roots, and {count} couldn't be checked. ")
}

fn escaped(words: Str) -> Text {
  html: Html = "{words}"
  html.xml()
}

test "whenever the deep probes recorded, each entry is lost, or checked, or said not to be" (
  deep: [Service; 2],
  starts: Starts,
  first_day: Day,
  days: Length,
) {
  expect_honest_output(deep, starts.map(start => Int(start)), first_day, days)
}

test "unchecked entries are warned of at each edge of the 72 hours, and in any close-up" {
  service = Service { first: 10, span: 100, outage: 90, length: each(1, 6, 7), rises_at: 0 }
  (first_day, days) = each((0, 10), (0, 1), (3, 1))
  expect_honest_output([service], List.filled_by(110, start => start), first_day, days)
  expect_honest_output([Service { ..service, span: 200 }], [96, 97], first_day, days)
}
