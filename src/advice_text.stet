// Advice in words.
import time
import ./advice { Advice }
import ./sheet { time_text }
import ./slices { Due, Rate, Room, SoilSlice, horizon }
import ./summary { tenths }
import ./targets { Target }

pub fn text(advice: Advice, rate: Rate?) -> Text {
  summary.paragraphs([
    ["As of {time_text(advice.now)}."],
    advice.slices.map(slice => slice_line(slice, advice.now)),
    verdict(advice, rate),
  ])
}

fn slice_line(slice: SoilSlice, now: Moment) -> Text {
  moisture = slice.moisture else return "{slice.depth} cm: no recent reading"
  room = slice.room().map(amount => ", room for {room_text(amount)} mm") else ""
  full = target_text("full", slice.levels.full)
  thirsty = target_text("thirsty", slice.levels.thirsty)
  due = slice.due().map(when => ", {due_text(when, now)}") else ""
  "{slice.depth} cm: {tenths(moisture)}%; {full}{room}; {thirsty}{due}"
}

fn due_text(due: Due, now: Moment) -> Text {
  match due {
    :in_days(days) => "due {date_after(now, days)}"
    :not_soon => "not due within {horizon} days"
    :unknown => "use not measured"
  }
}

fn date_after(now: Moment, days: Int) -> time.Date { time.date(now + 24h * days) }

fn target_text(name: Str, target: Target?) -> Text {
  source = if target is some(known) and known.is_given { " (given)" } else { "" }
  "{summary.level_text(name, target?.moisture)}{source}"
}

type Tenths = Decimal(1)

fn room_text(room: Room) -> Text {
  (Tenths.from_decimal(room, :floor) else panic("fewer places always fit")).text()
}

expect [room_text(9.6999), room_text(0), room_text(-0.0005), room_text(-1.51)]
  == ["9.6", "0.0", "-0.1", "-1.6"]

fn verdict(advice: Advice, rate: Rate?) -> List<Text> {
  if advice.must_wait { return ["Wait for logged water to settle."] }
  var lines: List<Text> = [timing_line(advice), amount_line(advice.slices)]
  if rate is some(known) and slices.run_time(advice.slices, known) is some(quarters) {
    lines.push(run_time_line(quarters))
  }

  lines
}

fn timing_line(advice: Advice) -> Text {
  match slices.next_watering(advice.slices) {
    :in_days(days) => "Water by {date_after(advice.now, days)}."
    :not_soon => "No need to water within {horizon} days."
    :unknown => "Can't tell when to water."
  }
}

fn amount_line(root_zone: [SoilSlice]) -> Text {
  amount = slices.total_room(root_zone) else return "Can't tell how much."
  counted = root_zone.count(slice => slice.room() is not none)
  probes = root_zone.size.with_noun("probe", "probes")
  "There's room now for {amount} mm, counting {counted} of {probes}."
}

fn run_time_line(quarters: Int) -> Text {
  if quarters == 0 { return "That's too little to run the water." }
  "That's {quarters / 4} h {15 * (quarters % 4)} min of watering."
}

expect run_time_line(3) == "That's 0 h 45 min of watering."
