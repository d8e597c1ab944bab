// Advice in words.
import time
import ./advice { Advice }
import ./sheet { time_text }
import ./slices { Due, Room, SoilSlice, horizon }
import ./summary { tenths }
import ./targets { Target }

pub fn text(advice: Advice) -> Text {
  summary.paragraphs([
    ["As of {time_text(advice.now)}."],
    advice.slices.map(slice => slice_line(slice, advice.now)),
    verdict(advice),
  ])
}

fn slice_line(slice: SoilSlice, now: Moment) -> Text {
  moisture = slice.moisture else return "{slice.depth} cm: no recent reading"
  room = slice.room().map(amount => ", room for {room_text(amount)} mm") else ""
  full = level_text("full", slice.levels.full)
  thirsty = level_text("thirsty", slice.levels.thirsty)
  due = slice.due().map(when => ", {due_text(when, now)}") else ""
  "{slice.depth} cm: {tenths(moisture)}%; {full}{room}; {thirsty}{due}"
}

fn due_text(due: Due, now: Moment) -> Text {
  match due {
    :in_days(days) => "due {date_after(now, days)}"
    :not_soon => "not due within {horizon} days"
    :unknown => "use not measured"
  }
}

fn date_after(now: Moment, days: Int) -> time.Date { time.date(now + 24h * days) }

fn level_text(name: Str, level: Target?) -> Text {
  known = level else return "{name} not revealed"
  "{name} {tenths(known.moisture)}%{if known.is_given { " (given)" } else { "" }}"
}

type Tenths = Decimal(1)

fn room_text(room: Room) -> Text {
  (Tenths.from_decimal(room, :floor) else panic("fewer places always fit")).text()
}

expect [room_text(9.6999), room_text(0), room_text(-0.0005), room_text(-1.51)]
  == ["9.6", "0.0", "-0.1", "-1.6"]

fn verdict(advice: Advice) -> List<Text> {
  if advice.must_wait { return ["Wait for logged water to settle."] }
  [timing_line(advice), amount_line(advice.slices)]
}

fn timing_line(advice: Advice) -> Text {
  match slices.next_watering(advice.slices) {
    :in_days(days) => "Water by {date_after(advice.now, days)}."
    :not_soon => "No need to water within {horizon} days."
    :unknown => "Can't tell when to water."
  }
}

fn amount_line(root_zone: [SoilSlice]) -> Text {
  amount = slices.total_room(root_zone) else return "Can't tell how much."
  counted = root_zone.count(slice => slice.room() is not none)
  probes = root_zone.size.with_noun("probe", "probes")
  "There's room now for {amount} mm, counting {counted} of {probes}."
}
