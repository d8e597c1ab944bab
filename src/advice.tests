// Most of these tests run the real main with --advise, on a simulated machine.
import server/scenarios
import ./command { advice_on, levels_headings, outcome_of, refusal }
import ./field
import ./helpers { after_drinking, hourly_file }
import ./samples

test "with no levels, there's no telling" with scenarios {
  expect advice_on(hourly_file("10cm,30cm", 6, _ => "24,25"), "--roots 40") == """
    As of 2026-06-01 06:00.

    10 cm: 24.0%; full not revealed; thirsty not revealed
    30 cm: 25.0%; full not revealed; thirsty not revealed

    Can't tell when to water.
    Can't tell how much.

    """
}

test "a close-up moves now back, and keeps the whole record's levels" with scenarios {
  expect advice_on(samples.clean(), "--roots 80 --from 2026-06-05 --to 2026-06-06") == """
    As of 2026-06-06 23:00.

    50 cm: 27.0%; full 30.0%, room for 24.0 mm; thirsty 24.0%, due 2026-06-09

    Water by 2026-06-09.
    There's room now for 24 mm, counting 1 of 1 probe.

    """
}

test "a deep probe sets now, and a moisture is stale after 6 hours" with scenarios {
  readings = """
    time,10,20,30,90
    2026-06-01 05:59:59,21,22,,
    2026-06-01 06:00:00,21,,,
    2026-06-01 12:00:00,,,,30
    """
  expect advice_on(readings, "--roots 40") == """
    As of 2026-06-01 12:00.

    10 cm: 21.0%; full not revealed; thirsty not revealed
    20 cm: no recent reading
    30 cm: no recent reading

    Can't tell when to water.
    Can't tell how much.

    """
}

test "probes below the roots get no line, even if that leaves none" with scenarios {
  expect advice_on(hourly_file("41cm", 6, _ => "24"), "--roots 40") == """
    As of 2026-06-01 06:00.

    Can't tell when to water.
    Can't tell how much.

    """
}

test "options that advice can't go by are refused" with scenarios {
  options = each(
    "--advise --summary",
    "--advise --to 2026-05-31",
    "--levels levels.csv",
    "--levels levels.csv --summary",
    "--advise --levels missing.csv",
    "--advise --levels levels.csv -o ./levels.csv",
  )
  outcome = outcome_of(hourly_file("10cm", 6, _ => "24"), "--log log.csv --roots 40 {options}")
  expect outcome.exit_code == 2 and outcome.stdout == ""
}

test "levels that are given too close together are refused, with their line" with scenarios {
  readings = hourly_file("10cm,30cm", 1, _ => "24,25")
  message = "line 3: the thirsty level must be at least 2 points below the full level"
  levels = "{levels_headings}10,30,28\n30,30,28.1\n"
  expect outcome_of(
    readings,
    "--log log.csv --roots 40 --advise --levels levels.csv",
    levels: levels,
  ) == refusal(1, "levels.csv: {message}")
}

// Each probe drains to 30% on the first night, and its uptake slows at 24%.
fn four_revealing_probes() -> Text {
  uses = [0.0, 0.0, 1.0, 1.0, 1.0, 1.0, 1.0, 1.0, 0.4, 0.4, 0.4, 0.4]
  hourly_file("10cm,30cm,50cm,70cm", 294, hour => {
    moisture = if hour < 22 {
      ""
    } else {
      after_drinking(31.0 - F64(min(hour - 22, 6)) / 6.0, uses, hour)
    }

    List.filled(4, moisture).join(",")
  })
}

test "given levels replace revealed ones, and push out those that are too close" with scenarios {
  expect advice_on(four_revealing_probes(), "--roots 80", "30,,21\n50,25.5,\n70,,28.5\n") == """
    As of 2026-06-13 06:00.

    10 cm: 22.4%; full 30.0%, room for 15.2 mm; thirsty 24.0%, due 2026-06-13
    30 cm: 22.4%; full 30.0%, room for 15.2 mm; thirsty 21.0% (given), due 2026-06-16
    50 cm: 22.4%; full 25.5% (given), room for 6.2 mm; thirsty not revealed
    70 cm: 22.4%; full not revealed; thirsty 28.5% (given), due 2026-06-13

    Water by 2026-06-13.
    There's room now for 36 mm, counting 3 of 4 probes.

    """
}

// An unlogged rise on 2 June and a watering on the 4th leave the spans of the 6th, 7th and 8th.
test "use leaves out spans with water, but not drizzle or what came after --to" with scenarios {
  uses = [0.9, 0.9, 0.3, 0.9, 0.9, 0.4, 0.5, 0.9]
  readings = hourly_file("30cm,100cm", 209, hour => {
    gains =
      [(28, 3.0), (76, 5.0), (196, 8.0)].sum(((at, gain)) => if hour < at { 0.0 } else { gain })
    "{after_drinking(22.7 + gains, uses, hour)},31"
  })

  log = """
    2026-06-04 03:00,2026-06-04 06:00,watering,25
    2026-06-08 20:00,2026-06-08 21:00,rain,1.9
    2026-06-09 03:00,2026-06-09 06:00,watering,40
    """
  expect advice_on(readings, "--roots 50 --to 2026-06-08", "30,33,22\n", log) == """
    As of 2026-06-08 23:00.

    30 cm: 25.0%; full 33.0% (given), room for 40.0 mm; thirsty 22.0% (given), due 2026-06-14

    Water by 2026-06-14.
    There's room now for 40 mm, counting 1 of 1 probe.

    """
}

// It dries by `uses` each day, and gains `gain` points at 03:00 on the last of those days.
fn dried_and_watered(start: F64, uses: [F64], gain: F64, hour: Int) -> Text {
  after_drinking(if hour < 24 * (uses.size - 1) + 3 { start } else { start + gain }, uses, hour)
}

test "just after thirsty vines are watered, use is from before they were thirsty" with scenarios {
  uses = List.filled(6, 1.0) + List.filled(8, 0.2) + [1.0]
  readings = hourly_file("10cm", 366, hour => dried_and_watered(28.1, uses, 8.0, hour))
  log = "2026-06-15 02:00,2026-06-15 04:00,watering,16\n"
  expect advice_on(readings, "--roots 20", "10,30,22\n", log) == """
    As of 2026-06-16 06:00.

    10 cm: 27.5%; full 30.0% (given), room for 5.0 mm; thirsty 22.0% (given), due 2026-06-21

    Water by 2026-06-21.
    There's room now for 5 mm, counting 1 of 1 probe.

    """
}

test "a revealed thirsty level skips spans too" with scenarios {
  uses = [0.0, 0.0] + List.filled(6, 1.0) + List.filled(6, 0.4) + [1.0]
  readings = hourly_file("10cm", 366, hour => {
    start = 31.0 - F64(min(hour - 22, 6)) / 6.0
    if hour < 22 { "" } else { dried_and_watered(start, uses, 6.9, hour) }
  })

  log = "2026-06-15 02:00,2026-06-15 04:00,watering,14\n"
  expect advice_on(readings, "--roots 20", log: log) == """
    As of 2026-06-16 06:00.

    10 cm: 27.5%; full 30.0%, room for 5.0 mm; thirsty 24.0%, due 2026-06-19

    Water by 2026-06-19.
    There's room now for 5 mm, counting 1 of 1 probe.

    """
}

// Both probes are at exactly 22% at the end of 8 June.
test "a span that ends at its own slice's thirsty level is skipped" with scenarios {
  uses = [1.5, 1.5, 1.5, 1.5, 0.5, 0.6, 0.4, 0.2, 0.1, 0.1, 0.8]
  readings = hourly_file("10cm,30cm", 270, hour => {
    List.filled(2, dried_and_watered(29.7, uses, 5.0, hour)).join(",")
  })

  log = "2026-06-11 02:00,2026-06-11 04:00,watering,20\n"
  expect advice_on(readings, "--roots 40", "10,32,22\n30,32,21.9\n", log) == """
    As of 2026-06-12 06:00.

    10 cm: 26.0%; full 32.0% (given), room for 12.0 mm; thirsty 22.0% (given), due 2026-06-20
    30 cm: 26.0%; full 32.0% (given), room for 12.0 mm; thirsty 21.9% (given), due 2026-06-21

    Water by 2026-06-20.
    There's room now for 24 mm, counting 2 of 2 probes.

    """
}

test "after a showery week, use is from the latest seven spans that are left" with scenarios {
  uses = List.filled(5, 0.2) + [0.3, 0.4, 0.5, 0.6, 0.7, 0.8, 0.9] + List.filled(6, 0.1)
  readings = hourly_file("10cm", 438, hour => after_drinking(34.5, uses, hour))
  log = """
    2026-06-13 12:00,2026-06-13 13:00,rain,3
    2026-06-15 12:00,2026-06-15 13:00,rain,3
    2026-06-17 12:00,2026-06-17 13:00,rain,3
    """
  expect advice_on(readings, "--roots 20", "10,36,22\n", log) == """
    As of 2026-06-19 06:00.

    10 cm: 28.7%; full 36.0% (given), room for 14.6 mm; thirsty 22.0% (given), due 2026-06-30

    Water by 2026-06-30.
    There's room now for 14 mm, counting 1 of 1 probe.

    """
}

// The 28th span back falls from 24.1% to 23.1%, and the 27th on to 22.1%.
test "use looks back 28 spans, and no further" with scenarios {
  uses = List.filled(3, 1.0) + List.filled(25, 0.1) + [1.0]
  readings = hourly_file("10cm,30cm", 702, hour => {
    List.filled(2, dried_and_watered(25.1, uses, 8.0, hour)).join(",")
  })

  log = "2026-06-29 02:00,2026-06-29 04:00,watering,28\n"
  expect advice_on(readings, "--roots 40", "10,30,22\n30,30,22.5\n", log) == """
    As of 2026-06-30 06:00.

    10 cm: 26.6%; full 30.0% (given), room for 6.8 mm; thirsty 22.0% (given), due 2026-07-04
    30 cm: 26.6%; full 30.0% (given), room for 6.8 mm; thirsty 22.5% (given), use not measured

    Water by 2026-07-04.
    There's room now for 13 mm, counting 2 of 2 probes.

    """
}

test "soil that was thirsty until it was watered has no measured use" with scenarios {
  uses = List.filled(6, 0.2) + [1.0]
  readings = hourly_file("10cm", 174, hour => dried_and_watered(21.2, uses, 8.0, hour))
  log = "2026-06-07 02:00,2026-06-07 04:00,watering,16\n"
  expect advice_on(readings, "--roots 20", "10,30,22\n", log) == """
    As of 2026-06-08 06:00.

    10 cm: 27.0%; full 30.0% (given), room for 6.0 mm; thirsty 22.0% (given), use not measured

    Can't tell when to water.
    There's room now for 6 mm, counting 1 of 1 probe.

    """
}

test "watering is due once half of the root zone is" with scenarios {
  readings = hourly_file("10cm,30cm,50cm,100cm", 198, hour => {
    cells = [(32.0, 1.0), (29.0, 0.5), (29.6, 0.2), (31.0, 0.0)].map(((start, use)) => {
      after_drinking(start, List.filled(8, use), hour)
    })

    cells.join(",")
  })

  expect advice_on(readings, "--roots 60", "10,30,22\n30,30,22.2\n50,30,22\n100,32,\n") == """
    As of 2026-06-09 06:00.

    10 cm: 24.0%; full 30.0% (given), room for 12.0 mm; thirsty 22.0% (given), due 2026-06-11
    30 cm: 25.0%; full 30.0% (given), room for 10.0 mm; thirsty 22.2% (given), due 2026-06-14
    50 cm: 28.0%; full 30.0% (given), room for 4.0 mm; thirsty 22.0% (given), not due within 14 days

    Water by 2026-06-14.
    There's room now for 26 mm, counting 3 of 3 probes.

    """
}

test "a glitch or a dead probe isn't counted, and doesn't move its neighbors" with scenarios {
  readings = hourly_file("60cm,10cm,25cm,40cm", 102, hour => {
    glitching = if hour == 102 { "5" } else { "24.5" }
    six_hours_old = if hour > 96 { "" } else { after_drinking(29.5, List.filled(4, 0.5), hour) }
    "31.5,{glitching},{six_hours_old},{if hour > 95 { "" } else { "20" }}"
  })

  expect advice_on(readings, "--roots 60", "10,30,\n25,30,20.5\n40,30,22\n60,30,22\n") == """
    As of 2026-06-05 06:00.

    10 cm: 24.5%; full 30.0% (given), room for 9.6 mm; thirsty not revealed
    25 cm: 27.5%; full 30.0% (given), room for 3.7 mm; thirsty 20.5% (given), due 2026-06-19
    40 cm: no recent reading
    60 cm: 31.5%; full 30.0% (given), room for -1.5 mm; thirsty 22.0% (given), not due within 14 days

    Water by 2026-06-19.
    There's room now for 11 mm, counting 3 of 4 probes.

    """
}

test "wet soil needs no water, 12 hours after a rain" with scenarios {
  readings = hourly_file("10cm,30cm", 102, hour => {
    if hour < 7 { "," } else { "{after_drinking(30.9, [0.4, 0.4, 0.6], hour)},31" }
  })

  log = "2026-06-04 17:00,2026-06-04 18:00,rain,2\n"
  expect advice_on(readings, "--roots 40", "10,30,22\n30,30,22\n", log) == """
    As of 2026-06-05 06:00.

    10 cm: 29.5%; full 30.0% (given), room for 1.0 mm; thirsty 22.0% (given), not due within 14 days
    30 cm: 31.0%; full 30.0% (given), room for -2.0 mm; thirsty 22.0% (given), not due within 14 days

    No need to water within 14 days.
    There's room now for 0 mm, counting 2 of 2 probes.

    """
}

test "advice waits for logged water to settle" with scenarios {
  readings = hourly_file("10cm,30cm", 54, hour => {
    "{if hour < 41 { after_drinking(24.5, [0.5], hour) } else { "29" }},21"
  })

  log = "2026-06-02 16:00,2026-06-02 19:00,watering,10\n"
  expect advice_on(readings, "--roots 40", "10,30,22\n30,30,22\n", log) == """
    As of 2026-06-03 06:00.

    10 cm: 29.0%; full 30.0% (given), room for 2.0 mm; thirsty 22.0% (given), use not measured
    30 cm: 21.0%; full 30.0% (given), room for 18.0 mm; thirsty 22.0% (given), due 2026-06-03

    Wait for logged water to settle.

    """
}

// Now is 06:00 on 3 June.
test "advice waits for any entry that's heeded, even after now" with scenarios {
  (entry, options, waits) = each(
    ("2026-06-02 18:00:00,,rain,2", "", false),
    ("2026-06-02 18:00:01,,rain,2", "", true),
    ("2026-06-02,,rain,2", "", true),
    ("2026-06-03 05:00,,rain,1.99", "", false),
    ("2026-06-03 05:00,,rain,", "", true),
    ("2026-06-03 05:00,,rain,5", "--from 2026-06-03", true),
    ("2026-06-03 23:59:59,2026-06-05,watering,20", "--to 2026-06-03", true),
    ("2026-06-04 00:00,,watering,20", "--to 2026-06-03", false),
    ("2026-06-04 00:00,,watering,20", "--to 2026-06-04", true),
    ("9999-12-31,,watering,20", "", true),
  )
  advice =
    advice_on(hourly_file("10cm", 54, _ => "21"), "--roots 40 {options}", "10,30,22\n", entry)
  expect advice.lines()[4..].join("\n")
    == if waits {
      "Wait for logged water to settle."
    } else {
      "Water by 2026-06-03.\nThere's room now for 36 mm, counting 1 of 1 probe."
    }
}

fn two_drying_probes() -> Text {
  hourly_file("10cm,30cm", 78, hour => {
    "{after_drinking(29.0, List.filled(3, 1.0), hour)},{after_drinking(27.5, List.filled(3, 0.5), hour)}"
  })
}

fn one_drying_probe(start: F64, use: F64) -> Text {
  hourly_file("10cm", 78, hour => after_drinking(start, List.filled(3, use), hour))
}

// At 100 mm an hour, the nearest quarter hour would put on 25 mm, which there's no room for.
test "with a rate, a run time follows the amount" with scenarios {
  (rate, line) = each(
    ("2.5", "9 h 30 min of watering"),
    ("2.500", "9 h 30 min of watering"),
    ("0.8", "30 h 0 min of watering"),
    ("0.01", "2400 h 0 min of watering"),
    ("96", "0 h 15 min of watering"),
    ("100", "too little to run the water"),
  )
  expect advice_on(two_drying_probes(), "--roots 40 --rate {rate}", "10,32,22\n30,32,22\n") == """
    As of 2026-06-04 06:00.

    10 cm: 26.0%; full 32.0% (given), room for 12.0 mm; thirsty 22.0% (given), due 2026-06-08
    30 cm: 26.0%; full 32.0% (given), room for 12.0 mm; thirsty 22.0% (given), due 2026-06-12

    Water by 2026-06-08.
    There's room now for 24 mm, counting 2 of 2 probes.
    That's {line}.

    """
}

test "halfway goes up if there's room, and there's a run time even with no need" with scenarios {
  expect advice_on(one_drying_probe(29.3, 0.2), "--roots 20 --rate 3.2", "10,36,22\n") == """
    As of 2026-06-04 06:00.

    10 cm: 28.7%; full 36.0% (given), room for 14.6 mm; thirsty 22.0% (given), not due within 14 days

    No need to water within 14 days.
    There's room now for 14 mm, counting 1 of 1 probe.
    That's 4 h 30 min of watering.

    """
}

test "an amount that takes no time is too little to run the water" with scenarios {
  expect advice_on(one_drying_probe(29.9, 0.2), "--roots 20 --rate 10", "10,30,\n") == """
    As of 2026-06-04 06:00.

    10 cm: 29.3%; full 30.0% (given), room for 1.4 mm; thirsty not revealed

    Can't tell when to water.
    There's room now for 1 mm, counting 1 of 1 probe.
    That's too little to run the water.

    """
}

test "there's no run time without an amount" with scenarios {
  expect advice_on(one_drying_probe(29.0, 1.0), "--roots 20 --rate 2.5", "10,,22\n") == """
    As of 2026-06-04 06:00.

    10 cm: 26.0%; full not revealed; thirsty 22.0% (given), due 2026-06-08

    Water by 2026-06-08.
    Can't tell how much.

    """
}

test "there's no run time while logged water settles" with scenarios {
  log = "2026-06-04 05:00,2026-06-04 09:00,watering,10\n"
  expect advice_on(one_drying_probe(29.0, 1.0), "--roots 20 --rate 2.5", "10,32,22\n", log) == """
    As of 2026-06-04 06:00.

    10 cm: 26.0%; full 32.0% (given), room for 12.0 mm; thirsty 22.0% (given), due 2026-06-08

    Wait for logged water to settle.

    """
}

test "a rate that's wrong, or comes without --advise, is refused by name" with scenarios {
  options = each(
    "--rate 2.5",
    "--summary --rate 2.5",
    "--levels levels.csv --rate 2.5",
    "--advise --rate 0",
    "--advise --rate -1",
    "--advise --rate 100.01",
    "--advise --rate 2.501",
    "--advise --rate fast",
    "--advise --rate",
  )
  outcome = outcome_of(two_drying_probes(), "--log log.csv --roots 40 {options}")
  expect outcome.exit_code == 2 and outcome.stdout == "" and outcome.stderr.contains("--rate")
}

// Gives the simulated vineyard this much at the end of a day, and nothing afterward.
fn is_lost(amount: Int, day: Int) -> Bool {
  last = field.water(:watering, day + 1, 0, 6, F64(amount))
  log = field.log().filter(entry => entry.start < last.start) + [last]
  leaks = [field.leak()].filter(leak => leak.start < last.start)
  survey = Survey(field.record(0, inflows: log + leaks), log, field.roots, 1)
  survey.fronts[log.size - 1].loss(field.roots) is not none
}

test "the simulated vineyard loses none of the advised water, but does with 20 mm more" {
  survey = Survey(field.record(0), field.log(), field.roots, 1)
  day = each(0, 4, 9, 15, 20, 23, 27, 33)
  advice = Advice.of(survey, [], time.date(helpers.hour(24 * day))) else panic("there are readings")
  amount = slices.total_room(advice.slices) else panic("the full levels are revealed")
  expect not advice.must_wait and not is_lost(amount, day) and is_lost(amount + 20, day)
}

// The simulated vineyard is left to get thirsty, is watered on `watered`, and gets nothing more.
test "the simulated vineyard isn't left thirsty for more than a day before the advised date" {
  (watered, amount) = (each(12, 15, 18, 21), each(25.0, 40.0, 70.0))
  log = [field.log()[0], field.water(:watering, watered, 3, 8, amount)]
  survey = Survey(field.record(watered, inflows: log), log, field.roots, 1)
  given = survey.layers.map(layer => {
    depth = layer.trace.depth
    Given { depth, full: none, thirsty: helpers.percent(field.true_thirsty(depth)) }
  })

  for day in watered..watered + 5 {
    advice =
      Advice.of(survey, given, time.date(helpers.hour(24 * day))) else panic("there are readings")
    days = match slices.next_watering(advice.slices) {
      :in_days(count) => count
      :not_soon => slices.horizon + 1
      :unknown => panic("the vines drank freely within the last four weeks")
    }

    for ahead in 0..days - 1 {
      thirsty = survey.layers.count(layer => {
        reading =
          layer.trace.latest_reading(advice.now + 24h * ahead, 0s) else panic("it has no gaps")
        layer.trace.depth <= field.roots
          and F64(reading.moisture) <= field.true_thirsty(layer.trace.depth)
      })

      expect 2 * thirsty < advice.slices.size
    }
  }
}
