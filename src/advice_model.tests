// Compares the advice with a slow, plain reading of its rules, on seeded records. The model starts
// from a survey's traces, rises and levels. It counts moisture in hundredths of a point.
import random
import time { Date }
import ./advice { Advice }
import ./advice_text
import ./helpers { hour, percent }
import ./levels { Level }
import ./probes { Depth, Moisture, Probe, Reading }
import ./sheet { time_text }
import ./slices { Rate }
import ./survey { Layer, Survey }
import ./targets { Given }
import ./waterings { Watering }

data Case { survey: Survey, given: List<Given>, last_day: Date?, rate: Rate? }

fn pick<T: Copy>(edit rng: random.Rng, choices: [T]) -> T { choices[rng.below(choices.size)] }

// Every time is on the half hour, so that many fall exactly on a limit.
fn random_probe(edit rng: random.Rng, depth: Depth, steps: Int) -> Probe {
  var readings = List<Reading>(), moisture = 24.0 + 10.0 * rng.float(), silent_until = 0
  pace = pick(edit rng, [0.0, 0.01, 0.02, 0.04])
  for step in 0..steps - pick(edit rng, [0, 0, 0, 3, 12, 13]) {
    moisture += if rng.below(300) == 0 { 3.0 } else { 0.0 - pace * rng.float() }
    if rng.below(25) == 0 { silent_until = step + rng.below(8) }
    if step < silent_until { continue }
    readings.push(Reading { at: hour(0) + 30m * step, moisture: percent(moisture) })
  }

  Probe { depth, readings }
}

// These vines drink slowly below 24%, and are often left there before water refills the soil. It
// moves by quarters of a point, so that many spans end exactly on a level.
fn stressed_probe(edit rng: random.Rng, depth: Depth, steps: Int) -> Probe {
  var readings = List<Reading>(), moisture: Moisture = 28, silent_until = 0
  for step in 0..steps {
    if moisture > 18 and rng.below(if moisture > 24 { 12 } else { 48 }) == 0 { moisture -= 0.25 }
    if moisture < 23 and (rng.below(1000) == 0 or step == steps - 60) { moisture += 7 }
    if rng.below(25) == 0 { silent_until = step + rng.below(8) }
    if step >= silent_until {
      readings.push(Reading { at: hour(0) + 30m * step, moisture })
    }
  }

  Probe { depth, readings }
}

// A stressed case runs for up to six weeks, and any other for up to 11 days.
fn random_case(seed: Int, is_stressed: Bool) -> Case {
  var rng = random.new(seed), stack = List<Probe>(), log = List<Watering>(), given = List<Given>()
  days = if is_stressed { 41 } else { 10 }
  steps = 48 + rng.below(48 * days)
  for index in 0..=rng.below(5) {
    depth = Depth(1 + 20 * index + rng.below(20))
    stack.push(
      if is_stressed {
        stressed_probe(edit rng, depth, steps)
      } else {
        random_probe(edit rng, depth, steps)
      }
    )
    full: Moisture? = pick(edit rng, [none, 27, 31.25])
    thirsty: Moisture? = pick(edit rng, [none, 22.5, 25])
    if rng.below(4) > 0 { given.push(Given { depth, full, thirsty }) }
  }

  for _ in 0..rng.below(4) {
    start = hour(0) + 30m * rng.below(steps + 48)
    amount: F64? = pick(edit rng, [none, 1.9, 2.0, 30.0])
    log.push(Watering { kind: :rain, start, end: start + 30m * rng.below(9), amount })
  }

  // These records seldom reveal a level, so some are planted.
  var survey = Survey(stack, log.sorted_by(entry => entry.start), Depth(20 + rng.below(80)), 1)
  for edit layer in survey.layers {
    full: Moisture? = pick(edit rng, [none, 26.99, 27, 30.33])
    thirsty: Moisture? = pick(edit rng, [none, 21.11, if full == 30.33 { 25.01 } else { 24 }])
    layer.levels.full = full.map(moisture => Level { moisture, evidence: [] })
    layer.levels.thirsty = thirsty.map(moisture => Level { moisture, evidence: [] })
  }

  last_day = if rng.below(2) == 0 { none } else { time.date(hour(24 * (1 + rng.below(days + 2)))) }
  rate: Rate? = pick(edit rng, [none, 0.8, 3.2, 8, 100, Rate.units(1 + rng.below(2000))])
  Case { survey, given: given.reversed(), last_day, rate }
}

fn Case.is_in_time(self, at: Moment) -> Bool { time.date(at) <= (@last_day else time.date(at)) }

fn Case.entries(self) -> List<Watering> {
  log = @survey.fronts.map(front => front.watering)
  log.filter(entry => @is_in_time(entry.start) and (entry.amount else 2.0) >= 2.0)
}

fn latest(layer: Layer, from: Moment, to: Moment) -> Reading? {
  layer.trace.readings.filter(one => from <= one.at <= to).max_by(one => one.at)
}

// Each half centimeter of the root zone belongs to its nearest probe.
fn half_centimeters(depth: Depth, depths: [Depth], roots: Depth) -> Int {
  var count = 0
  for half in 0..2 * Int(roots) {
    if depths.min_by(other => (4 * Int(other) - (2 * half + 1)).abs()) == depth { count += 1 }
  }

  count
}

// Two days' use is a whole number of hundredths.
fn Case.two_days_use(self, layer: Layer, last: Moment, thirsty: Moisture) -> Int? {
  var falls = List<Int>(), rises = copy @survey.unexplained
  for front in @survey.fronts { rises.extend(front.rises) }
  rises.retain(rise => rise.depth == layer.trace.depth)
  for span in 1..=28 {
    if (span == 8 and falls.size >= 2) or falls.size == 7 { break }
    (start, end) = (last - 24h * span, last - 24h * (span - 1))
    first = latest(layer, start - 90m, start) else continue
    second = latest(layer, end - 90m, end) else continue
    if min(first.moisture, second.moisture) <= thirsty { continue }
    var is_wet = false
    for step in -48..=48 {
      at = start + 30m * step
      if @entries().any(entry => entry.start <= at <= entry.end) { is_wet = true }
      if rises.any(rise => rise.arrival.at == at) { is_wet = true }
    }

    if not is_wet { falls.push(first.moisture.units - second.moisture.units) }
  }

  if falls.size < 2 { return none }
  falls.sort()
  while falls.size > 2 { falls = copy falls[1..falls.size - 1] }
  falls[0] + falls[falls.size - 1]
}

fn shown(moisture: Moisture) -> Text { "{F64(moisture).to_fixed(1)}%" }

fn level_words(level: Moisture?, given: Moisture?) -> Text {
  shown(level else return "not revealed") + if given is none { "" } else { " (given)" }
}

// A slice's room is in 2000ths of a millimeter, and `due` has the thickness that's due on each day.
data Tally {
  rooms: List<Int> = [],
  thickness: Int = 0,
  due: List<Int> = List.filled(15, 0),
  is_unsure: Bool = false,
}

fn Case.line(self, layer: Layer, thickness: Int, now: Moment, edit tally: Tally) -> Text {
  reading = latest(layer, now - 6h, now) else return "no recent reading"
  row = @given.first_where(one => one.depth == layer.trace.depth)
  var full = row?.full else layer.levels.full?.moisture
  var thirsty = row?.thirsty else layer.levels.thirsty?.moisture
  if (thirsty else 0) > (full else 100) - 2 {
    if row?.full is none { full = none } else { thirsty = none }
  }

  var line = "{shown(reading.moisture)}; full {level_words(full, row?.full)}"
  if full is some(level) {
    room = (level.units - reading.moisture.units) * thickness
    tally.rooms.push(room)
    line.add(", room for {(F64(room.floor_div(200)) / 10.0).to_fixed(1)} mm")
  }

  line.add("; thirsty {level_words(thirsty, row?.thirsty)}")
  lowest = thirsty else return line
  spare = reading.moisture.units - lowest.units
  use = @two_days_use(layer, reading.at, lowest)
  tally.thickness += thickness
  for day in 0..=14 {
    if spare <= 0 or (use is some(amount) and amount * (day + 1) > 2 * spare) {
      for later in day..=14 { tally.due[later] += thickness }
      return "{line}, due {time.date(now + 24h * day)}"
    }
  }

  if use is none { tally.is_unsure = true }
  line + if use is none { ", use not measured" } else { ", not due within 14 days" }
}

// Runs on by 15 minutes while the amount lasts halfway through them, and there's room for them all.
// `room` is in 2000ths of a millimeter.
fn run_time_words(amount: Int, room: Int, rate: Rate) -> Text {
  var minutes = 0
  while (2 * minutes + 15) * rate.units <= 2 * 60 * 100 * amount
      and (minutes + 15) * rate.units * 20 <= 60 * room {
    minutes += 15
  }

  if minutes == 0 { return "That's too little to run the water.\n" }
  "That's {minutes / 60} h {minutes % 60} min of watering.\n"
}

fn Case.expected(self) -> Text {
  times = @survey.layers.flat_map(layer => layer.trace.readings.map(reading => reading.at))
  now = times.filter(at => @is_in_time(at)).max() else panic("the first day has readings")
  rooted = @survey.layers.filter(layer => layer.trace.depth <= @survey.roots)
  var text = "As of {time_text(now)}.\n\n", tally = Tally {}
  for layer in rooted {
    depth = layer.trace.depth
    thickness = half_centimeters(depth, rooted.map(other => other.trace.depth), @survey.roots)
    text.add("{depth} cm: {@line(layer, thickness, now, edit tally)}\n")
  }

  if @entries().any(entry => now - entry.end < 12h) {
    return "{text}\nWait for logged water to settle.\n"
  }

  timing = match tally.due.find_where(due => due > 0 and due >= tally.thickness - due) {
    some(day) => "Water by {time.date(now + 24h * day)}."
    none if tally.thickness == 0 or tally.is_unsure => "Can't tell when to water."
    none => "No need to water within 14 days."
  }

  if tally.rooms.is_empty() { return "{text}\n{timing}\nCan't tell how much.\n" }
  amount = max(tally.rooms.sum(), 0) / 2000
  counting = "{tally.rooms.size} of {rooted.size} probe{if rooted.size == 1 { "" } else { "s" }}"
  run = @rate.map(rate => run_time_words(amount, tally.rooms.sum(), rate)) else ""
  "{text}\n{timing}\nThere's room now for {amount} mm, counting {counting}.\n{run}"
}

fn checked_advice(seed: Int, is_stressed: Bool) -> Text {
  case = random_case(seed, is_stressed)
  found = Advice.of(case.survey, case.given, case.last_day) else panic("there are readings")
  text = advice_text.text(found, case.rate)
  expect (seed, text) == (seed, case.expected())
  expect not (text.contains("use not measured") and text.contains("No need"))
  expect text.contains("That's") == (case.rate is not none and text.contains("There's room"))
  text
}

test "the advice agrees with a plain model, on records that call for each of its answers" {
  set_time_limit(120s)
  written = List.filled_by(1000, seed => checked_advice(seed, is_stressed: false))
  answers = [
    "no recent reading",
    "room for -",
    "use not measured",
    "not due",
    "Water by",
    "No need",
    "Can't tell when",
    "Can't tell how much",
    "for 0 mm",
    "Wait",
    "h 0 min",
    "h 15 min",
    "h 30 min",
    "h 45 min",
    "too little",
  ]
  for answer in answers { expect written.count(text => text.contains(answer)) >= 20 }
}

test "the advice agrees with a plain model, on longer records of vines that get thirsty" {
  set_time_limit(120s)
  written = List.filled_by(300, seed => checked_advice(seed, is_stressed: true))
  for answer in ["use not measured", "Water by", "Can't tell when"] {
    expect written.count(text => text.contains(answer)) >= 20
  }
}
