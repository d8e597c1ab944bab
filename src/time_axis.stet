// Chooses and draws the dates along the bottom of the chart, and shades the nights.
import markup
import time
import ./layout { Layout, surface, x_of }
import ./periods { Period }
import ./spells
import ./svg { Point }

const most_ticks = 16

data Tick { at: Moment, label: Text }

pub fn draw(plan: Layout) -> Html {
  Html.join(ticks(plan.period).map(tick => {
    foot = Point(x_of(tick.at, plan.period), plan.bottom + 5.0)
    grid = svg.line("grid", Point(foot.x, surface), foot)
    Html.join([grid, svg.text("middle", foot.moved(0.0, 14.0), tick.label)])
  }))
}

// Over a longer period than three weeks, the stripes would only be clutter.
pub fn nights(plan: Layout) -> Html {
  period = plan.period
  if period.until - period.from > 24h * 21 { return "" }
  var stripes = List<Html>(), midnight = period.from
  while midnight <= period.until {
    dusk = x_of(max(midnight - 1h * (24 - spells.nightfall), period.from), period)
    dawn = x_of(min(midnight + 1h * spells.daybreak, period.until), period)
    stripes.push(svg.rectangle("night", Point(dusk, surface), Point(dawn, plan.bottom)))
    midnight += 24h
  }

  svg.with_tooltip("Night", stripes)
}

fn ticks(period: Period) -> List<Tick> {
  steps = [3h, 6h, 12h, 24h, 48h, 96h, 24h * 7, 24h * 14]
  step = steps.first_where(length => length * most_ticks >= period.until - period.from)
    else return month_ticks(period)
  var found = List<Tick>(), at = period.from
  while at < period.until {
    (date, hour) = (time.date(at), time.time_of_day(at).hour)
    label = if hour == 0 { "{date.day} {month_name(date.month)}" } else { "{hour.zero_pad(2)}:00" }
    found.push(Tick { at, label })
    at += step
  }

  found
}

fn month_ticks(period: Period) -> List<Tick> {
  months = time.date(period.from).year_month().through(time.date(period.until).year_month())
  var found = List<Tick>()
  for index in 0..months.size by months.size.ceil_div(most_ticks) {
    first = months[index].first_day()
    at = first.start_of_day()
    if period.has(at) {
      found.push(Tick { at, label: "{month_name(first.month)} {first.year}" })
    }
  }

  found
}

fn month_name(month: time.Month) -> Str { time.month_names[month - 1].first_bytes(3) }
