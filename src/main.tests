// These tests run the real main on a simulated machine.
import server/scenarios { CommandResult, check_all_or_nothing, read_file, run_command, write_file }
import ./command { outcome_of, output_of, refusal, summary_of, with_files }
import ./helpers { after_drinking, file_of, hour, hourly_file, probe_through, stepped, up_to }
import ./samples
import ./sheet { time_text }

const readings = """
  time,90cm,20cm
  2026-07-01 05:00,25,20
  2026-07-01 06:00,25,20
  2026-07-01 07:00,25,28
  2026-07-01 08:00,25,28
  2026-07-01 09:00,27,28
  2026-07-01 10:00,27,28
  """

const log = "start,end,kind,mm\n2026-07-01 06:15,2026-07-01 07:00,watering,20\n"

test "the summary follows a watering below the roots" with scenarios {
  expect output_of(readings, "--log log.csv --roots 60 --summary", log) == """
    1 watering and 0 rains logged. 1 seen to sink below the roots. 0 unexplained rises.

    20 cm: full not revealed, thirsty not revealed
    90 cm: full not revealed, below the roots

    2026-07-01 06:15 watering of 20 mm: 20 cm +45 min, 90 cm +3 h; water lost below the roots

    """
}

test "with no log, every rise is unexplained" with scenarios {
  expect output_of(readings, "--roots 100 --min-rise 2.5 --summary") == """
    0 waterings and 0 rains logged. No readings below the roots, so losses can't be seen. 1 unexplained rise.

    20 cm: full not revealed, thirsty not revealed
    90 cm: full not revealed, thirsty not revealed

    2026-07-01 07:00 unexplained rise of 8.0 points at 20 cm

    """
}

test "options that are missing or out of range are refused" with scenarios {
  with_files(readings, log, scene: () => {
    for options in ["", "--roots 0", "--roots 60 --min-rise 0"] {
      expect run_command("readings.csv {options}").exit_code == 2
    }
  })
}

test "a file that's missing or wrong is named" with scenarios {
  with_files(readings, log, scene: () => {
    expect run_command("x --roots 60") == refusal(2, "\"x\": no such file or folder")
    write_file("x", "time,10\nnoon,20\n")
    expect run_command("x --roots 60")
      == refusal(1, "x: line 2: 'noon' isn't a local time such as 2026-07-01 06:30")
  })
}

test "the chart is printed, or saved" with scenarios {
  with_files(readings, log, scene: () => {
    printed = run_command("readings.csv --log log.csv --roots 60").stdout
    expect printed.starts_with("<svg ")
    expect run_command("readings.csv --log log.csv --roots 60 -o chart.svg") == CommandResult {}
    expect read_file("chart.svg") == printed
  })
}

test "a chart is saved whole or not at all" with scenarios {
  with_files(
    readings,
    log,
    scene: () => check_all_or_nothing("readings.csv --roots 60 -o chart.svg"),
  )
}

test "an input is never overwritten" with scenarios {
  with_files(readings, log, scene: () => {
    for input in ["readings.csv", "./log.csv"] {
      expect run_command("readings.csv --log log.csv --roots 60 -o {input}")
        == refusal(2, "--out is one of the inputs")
    }
  })
}

test "dates that leave nothing to show are refused" with scenarios {
  with_files(readings, log, scene: () => {
    for dates in ["--from 2026-07-02", "--to 2026-06-30", "--from 2026-07-01 --to 2026-06-01"] {
      expect run_command("readings.csv --roots 60 {dates}")
        == refusal(2, "--from and --to leave none of the record to show")
    }

    expect run_command("readings.csv --roots 60 --from 0001-01-01 --to 9999-12-31")
      == run_command("readings.csv --roots 60")
  })
}

fn expect_levels(file: Str, levels: Str) {
  headline = "0 waterings and 0 rains logged. No readings below the roots, so losses can't be seen."
  expect output_of(file, "--roots 80 --summary")
    == "{headline} 0 unexplained rises.\n\n50 cm: {levels}\n"
}

const noisy = "; noisy, so rises under 1.5 points are ignored"

test "probe noise isn't read as a thirsty level" with scenarios {
  (file, warning) = each(
    (samples.steady_hourly(), ""),
    (samples.steady_faint(), ""),
    (samples.steady_fast(), noisy),
  )
  expect_levels(file, "full not revealed, thirsty not revealed{warning}")
}

test "probe noise isn't read as a full level" with scenarios {
  expect_levels(samples.steady_short(), "full not revealed, thirsty not revealed{noisy}")
}

test "levels that stand clear of the noise are found" with scenarios {
  expect_levels(samples.clean(), "full 30.0%, thirsty 24.0%")
  expect_levels(samples.faint_and_quiet(), "full not revealed, thirsty 27.0%")
  expect_levels(samples.plain_and_noisy(), "full not revealed, thirsty 23.0%")
}

// A rise arrives at each midnight from 2 to 4 June.
fn staircase() -> Text { hourly_file("20", 119, at => "{stepped(at, [24, 48, 72])}") }

test "a close-up has its own days' rises and waterings, and no others" with scenarios {
  (day, logged, unexplained, line) = each(
    (2, "1 watering and 0 rains", "0 unexplained rises", "06-01 23:00 watering: 20 cm +60 min"),
    (
      3,
      "0 waterings and 0 rains",
      "1 unexplained rise",
      "06-03 00:00 unexplained rise of 5.0 points at 20 cm",
    ),
    (5, "0 waterings and 1 rain", "0 unexplained rises", "06-05 00:00 rain: no rise credited"),
  )
  entries = "start,kind\n2026-06-01 23:00,watering\n2026-06-04 00:00,rain\n2026-06-05 00:00,rain\n"
  dates = "--from 2026-06-0{day} --to 2026-06-0{day}"
  expect output_of(staircase(), "--log log.csv --roots 60 --summary {dates}", entries) == """
    {logged} logged. No readings below the roots, so losses can't be seen. {unexplained}.

    20 cm: full not revealed, thirsty not revealed

    2026-{line}

    """
}

const one_watering = "start,end,kind,mm\n2026-06-02 06:00,2026-06-02 10:00,watering,20\n"

test "a deep probe's flicker isn't lost water" with scenarios {
  expect summary_of(samples.flickering(), one_watering) == """
    1 watering and 0 rains logged. 0 seen to sink below the roots. 0 unexplained rises.

    30 cm: full not revealed, thirsty not revealed
    100 cm: full not revealed, below the roots; noisy, so rises under 2.0 points are ignored

    2026-06-02 06:00 watering of 20 mm: 30 cm +3 h

    """
}

test "a noisy probe still shows a real loss, and a quiet one keeps --min-rise" with scenarios {
  expect summary_of(samples.flickering_and_wetted(), one_watering) == """
    1 watering and 0 rains logged. 1 seen to sink below the roots. 0 unexplained rises.

    30 cm: full not revealed, thirsty not revealed
    100 cm: full not revealed, below the roots; noisy, so rises under 2.0 points are ignored

    2026-06-02 06:00 watering of 20 mm: 30 cm +3 h, 100 cm +16 h; water lost below the roots

    """
}

test "drizzle during a watering doesn't take its rises or its loss" with scenarios {
  file = hourly_file("30cm,100cm", 120, at => "{stepped(at, [33])},{stepped(at, [46])}")
  expect summary_of(file, one_watering + "2026-06-02 06:50,2026-06-02 07:00,rain,0.2\n") == """
    1 watering and 1 rain logged. 1 seen to sink below the roots. 0 unexplained rises.

    30 cm: full not revealed, thirsty not revealed
    100 cm: full not revealed, below the roots

    2026-06-02 06:00 watering of 20 mm: 30 cm +3 h, 100 cm +16 h; water lost below the roots
    2026-06-02 06:50 rain of 0.2 mm: no rise credited

    """
}

test "a tenth is passed over, but not a little more, nor an entry with no amount" with scenarios {
  file = hourly_file("30cm", 144, at => "{stepped(at, [33, 81, 129])}")
  entries = """
    start,end,kind,mm
    2026-06-02 06:00,2026-06-02 10:00,watering,20
    2026-06-02 07:00,2026-06-02 08:00,rain,2
    2026-06-04 06:00,2026-06-04 10:00,watering,20
    2026-06-04 07:00,2026-06-04 08:00,rain,2.1
    2026-06-06 06:00,2026-06-06 10:00,watering,20
    2026-06-06 07:00,2026-06-06 08:00,rain,
    """
  expect summary_of(file, entries) == """
    3 waterings and 3 rains logged. No readings below the roots, so losses can't be seen. 0 unexplained rises.

    30 cm: full not revealed, thirsty not revealed

    2026-06-02 06:00 watering of 20 mm: 30 cm +3 h
    2026-06-02 07:00 rain of 2 mm: no rise credited
    2026-06-04 06:00 watering of 20 mm: no rise credited
    2026-06-04 07:00 rain of 2.1 mm: 30 cm +2 h
    2026-06-06 06:00 watering of 20 mm: no rise credited
    2026-06-06 07:00 rain: 30 cm +2 h

    """
}

test "a watering that a dead probe couldn't see isn't reported as safe" with scenarios {
  file =
    hourly_file("30cm,100cm", 120, at => "{stepped(at, [33])},{if at < 6 { "20" } else { "" }}")
  expect summary_of(file, one_watering) == """
    1 watering and 0 rains logged. 0 seen to sink below the roots, and 1 couldn't be checked. 0 unexplained rises.

    30 cm: full not revealed, thirsty not revealed
    100 cm: full not revealed, below the roots

    2026-06-02 06:00 watering of 20 mm: 30 cm +3 h; couldn't be checked for loss

    """
}

// The deep probe has a gap of 6 hours after the first watering, and of 7 after the next two. The
// record ends just 72 hours after the last.
test "a gap of over 6 hours leaves a watering unchecked, unless it's called lost" with scenarios {
  file = hourly_file("30cm,100cm", 394, at => {
    is_out = 60 < at < 66 or 156 < at < 163 or 252 < at < 259
    "{stepped(at, [33, 129, 225, 321])},{if is_out { "" } else { "{stepped(at, [238])}" }}"
  })

  entries = """
    start,end,kind,mm
    2026-06-02 06:00,2026-06-02 10:00,watering,20
    2026-06-06 06:00,2026-06-06 10:00,watering,20
    2026-06-10 06:00,2026-06-10 10:00,watering,20
    2026-06-14 06:00,2026-06-14 10:00,watering,20
    """
  expect summary_of(file, entries) == """
    4 waterings and 0 rains logged. 1 seen to sink below the roots, and 1 couldn't be checked. 0 unexplained rises.

    30 cm: full not revealed, thirsty not revealed
    100 cm: full not revealed, below the roots

    2026-06-02 06:00 watering of 20 mm: 30 cm +3 h
    2026-06-06 06:00 watering of 20 mm: 30 cm +3 h; couldn't be checked for loss
    2026-06-10 06:00 watering of 20 mm: 30 cm +3 h, 100 cm +16 h; water lost below the roots
    2026-06-14 06:00 watering of 20 mm: 30 cm +3 h

    """
}

test "a file of fractions is refused" with scenarios {
  file = """
    time,30cm,100cm
    2026-06-01 00:00,0.21,0.30
    2026-06-01 01:00,0.21,
    2026-06-01 02:00,0.35,0.30
    2026-06-01 03:00,0.35,0.99
    """
  message = "the moistures are all under 1, so they look like fractions, and must be percentages"
  expect outcome_of(file, "--roots 80 --summary") == refusal(1, "readings.csv: line 5: {message}")
}

// The soil drains for a night, is still for six, and then drains again.
test "drainage that resumes long after it stopped leaves the full level" with scenarios {
  var file = "time,30cm\n"
  for count in 0..=202 {
    moisture = 31.0 - F64(min(count, 7)) / 7.0 - F64((count - 168).clamp(0, 7)) / 14.0
    file.add("{sheet.time_text(hour(22 + count))},{moisture.to_fixed(2)}\n")
  }

  expect summary_of(file, "start,kind\n") == """
    0 waterings and 0 rains logged. No readings below the roots, so losses can't be seen. 0 unexplained rises.

    30 cm: full 30.0%, thirsty not revealed

    """
}

const no_levels = """
  30 cm: full not revealed, thirsty not revealed
  100 cm: full not revealed, below the roots
  """

// Clean probes at 30 and 100 cm, which follow these corners until `last_hour`.
fn top_and_deep(top: [(Int, F64)], deep: [(Int, F64)], last_hour: Int, per_hour: Int) -> Text {
  stack = [probe_through(top, 30, per_hour), probe_through(deep, 100, per_hour)]
  file_of(stack.map(probe => up_to(probe, last_hour)))
}

test "a small gain the evening before doesn't take a watering's rise" with scenarios {
  top: List<(Int, F64)> = [(0, 22.0), (19, 22.0), (20, 22.8), (30, 22.8), (40, 32.0), (200, 24.0)]
  deep: List<(Int, F64)> = [(0, 30.0), (62, 30.0), (74, 33.0), (200, 32.0)]
  (per_hour, delay) = each((3, "+20 min"), (12, "+5 min"))
  (shower, rains, shower_line) = each(
    ("", "0 rains", ""),
    (
      "2026-06-01 19:00,2026-06-01 20:00,rain,0.8\n",
      "1 rain",
      "2026-06-01 19:00 rain of 0.8 mm: no rise credited\n",
    ),
  )
  entries = "start,end,kind,mm\n{shower}2026-06-02 06:00,2026-06-02 16:00,watering,40\n"
  expect summary_of(top_and_deep(top, deep, 120, per_hour), entries) == """
    1 watering and {rains} logged. 1 seen to sink below the roots. 0 unexplained rises.

    {no_levels}

    {shower_line}2026-06-02 06:00 watering of 40 mm: 30 cm {delay}, 100 cm +32 h; water lost below the roots

    """
}

const thirty_mm = "start,end,kind,mm\n2026-06-02 06:00,2026-06-02 10:00,watering,30\n"
const wetted_at_six: List<(Int, F64)> = [(0, 22.0), (30, 22.0), (32, 30.0), (200, 22.0)]

fn expect_loss_and_leak(deep: List<(Int, F64)>, leak: Str) {
  file = top_and_deep(wetted_at_six, deep, 120, per_hour: 3)
  expect summary_of(file, thirty_mm) == """
    1 watering and 0 rains logged. 1 seen to sink below the roots. 1 unexplained rise.

    {no_levels}

    2026-06-02 06:00 watering of 30 mm: 30 cm +20 min, 100 cm +10 h; water lost below the roots

    {leak}

    """
}

test "a slow loss isn't swallowed by the rise a day before it" with scenarios {
  expect_loss_and_leak(
    [(0, 30.0), (16, 30.0), (18, 31.5), (40, 30.7), (64, 34.3), (200, 32.0)],
    "2026-06-01 16:20 unexplained rise of 1.5 points at 100 cm",
  )
}

test "a slow leak isn't swallowed by the rise a day before it" with scenarios {
  expect_loss_and_leak(
    [(0, 30.0), (40, 30.0), (44, 32.0), (66, 31.2), (96, 35.7), (200, 35.7)],
    "2026-06-03 18:20 unexplained rise of 4.5 points at 100 cm",
  )
}

// The vines drink 1 point a day until they slow to 0.3 at 23%. They're watered on the 12th, while
// the logger is off for this many hours, and then drink briskly again.
fn watered_in_an_outage(hours: Int) -> Text {
  earlier = List.filled(6, 1.0) + List.filled(5, 0.3)
  later = List.filled(12, 0.0) + List.filled(5, 1.0)
  hourly_file("30cm", 390, at => {
    if 264 < at < 264 + hours { return "" }
    after_drinking(29.0, if at <= 264 { earlier } else { later }, at, daylight: (7, 20))
  })
}

test "an outage over a watering doesn't erase the thirsty level" with scenarios {
  (hours, credit) = each((23, "30 cm +19 h"), (25, "no rise credited"))
  entries = "start,end,kind,mm\n2026-06-12 04:00,2026-06-12 10:00,watering,30\n"
  expect summary_of(watered_in_an_outage(hours), entries) == """
    1 watering and 0 rains logged. No readings below the roots, so losses can't be seen. 0 unexplained rises.

    30 cm: full not revealed, thirsty 23.0%

    2026-06-12 04:00 watering of 30 mm: {credit}

    """
}

test "a trace of rain doesn't explain a leak" with scenarios {
  deep: List<(Int, F64)> = [(0, 30.0), (44, 30.0), (50, 33.0), (200, 32.0)]
  file = top_and_deep(wetted_at_six, deep, 130, per_hour: 1)
  expect summary_of(file, "start,end,kind,mm\n2026-06-02,,rain,0.2\n") == """
    0 waterings and 1 rain logged. 0 seen to sink below the roots. 2 unexplained rises.

    {no_levels}

    2026-06-02 00:00 rain of 0.2 mm: no rise credited

    2026-06-02 07:00 unexplained rise of 8.0 points at 30 cm
    2026-06-02 21:00 unexplained rise of 3.0 points at 100 cm

    """
}

test "showers that add up to 1 mm within a day explain a rise, and 0.9 mm doesn't" with scenarios {
  top: List<(Int, F64)> = [(0, 22.0), (30, 22.0), (31, 23.2), (102, 23.2), (103, 24.4), (130, 24.4)]
  entries = """
    start,end,kind,mm
    2026-06-02 06:00,2026-06-02 07:00,rain,0.7
    2026-06-02 16:00,2026-06-02 17:00,rain,0.2
    2026-06-03 06:00,2026-06-03 07:00,rain,0.1
    2026-06-05 06:00,2026-06-05 07:00,rain,0.9
    """
  expect summary_of(file_of([probe_through(top, 10, per_hour: 1)]), entries) == """
    0 waterings and 4 rains logged. No readings below the roots, so losses can't be seen. 1 unexplained rise.

    10 cm: full not revealed, thirsty not revealed

    2026-06-02 06:00 rain of 0.7 mm: 10 cm +60 min
    2026-06-02 16:00 rain of 0.2 mm: no rise credited
    2026-06-03 06:00 rain of 0.1 mm: no rise credited
    2026-06-05 06:00 rain of 0.9 mm: no rise credited

    2026-06-05 07:00 unexplained rise of 1.2 points at 10 cm

    """
}

test "a trace of rain is still checked for loss" with scenarios {
  file = hourly_file("100cm", 120, _ => "20")
  summary = summary_of(file, "start,kind,mm\n2026-06-01,rain,0.2\n2026-06-05,rain,0.2\n")
  expect summary.ends_with("""
    2026-06-01 00:00 rain of 0.2 mm: no rise credited
    2026-06-05 00:00 rain of 0.2 mm: no rise credited; couldn't be checked for loss

    """)
}

test "one extra reading doesn't turn a logger's rounding into thirst" with scenarios {
  extra = each("", "2026-06-01 02:30,30.10\n", "2026-06-01 02:00,30.50\n")
  expect_levels(samples.steady_in_halves() + extra, "full not revealed, thirsty not revealed")
}

// The rows come latest first. The deep probe has a glitch and two missed readings, and the last
// eleven times have two rows each.
fn untidy_readings() -> Text {
  var file = "100 cm, Time ,30\n"
  for at in reverse 0..=110 {
    deep = match at {
      50 => "45"
      60 => "0"
      61 => "NA"
      else => "30"
    }

    tops: List<Int> = if at >= 100 { [32, 30] } else if at >= 31 { [28] } else { [22] }
    for top in tops { file.add("{deep},{time_text(hour(at))},{top}\n") }
  }

  file
}

test "files may be out of order, with glitches, repeated times and notes" with scenarios {
  entries = """
    note,kind,start,end,mm
    dry,rain,2026-06-05,,0
    block A,Watering,2026-06-02 06:00,2026-06-02 10:00,12.5
    """
  expect summary_of(untidy_readings(), entries) == """
    1 watering and 0 rains logged. 0 seen to sink below the roots. 1 unexplained rise.

    {no_levels}

    2026-06-02 06:00 watering of 12.5 mm: 30 cm +60 min

    2026-06-05 04:00 unexplained rise of 3.0 points at 30 cm

    """
}

test "a close-up counts the whole of a watering that was on its way down" with scenarios {
  top = [(0, 22.0), (8, 22.0), (9, 24.0), (30, 24.0), (31, 30.0), (130, 30.0)]
  deep = [(0, 30.0), (53, 30.0), (54, 33.0), (130, 33.0)]
  entries = """
    start,end,kind,mm
    2026-06-02 06:00,2026-06-02 10:00,watering,40
    2026-06-05 06:00,2026-06-05 07:00,rain,4
    """
  file = top_and_deep(top, deep, 130, per_hour: 1)
  expect summary_of(file, entries, "--from 2026-06-03 --to 2026-06-04") == """
    1 watering and 0 rains logged. 1 seen to sink below the roots. 0 unexplained rises.

    {no_levels}

    2026-06-02 06:00 watering of 40 mm: 30 cm +60 min, 100 cm +24 h; water lost below the roots

    """
}

test "a rise may be an hour early, or just --min-rise, and at the root depth is no loss"
    with scenarios {
  file = hourly_file("30cm,80cm,100cm", 210, at => {
    top = if at < 29 { 22 } else if at < 128 { 26 } else { 30 }
    middle = if at < 36 { 25 } else if at < 135 { 27 } else { 29 }
    "{top},{middle},{if at < 44 { "30" } else { "30.5" }}"
  })

  entries = """
    start,end,kind,mm
    2026-06-02 06:00,2026-06-02 10:00,watering,40
    2026-06-06 06:00,2026-06-06 10:00,watering,30
    """
  expect summary_of(file, entries, "--min-rise 0.5") == """
    2 waterings and 0 rains logged. 1 seen to sink below the roots. 0 unexplained rises.

    30 cm: full not revealed, thirsty not revealed
    80 cm: full not revealed, thirsty not revealed
    100 cm: full not revealed, below the roots

    2026-06-02 06:00 watering of 40 mm: 30 cm -60 min, 80 cm +6 h, 100 cm +14 h; water lost below the roots
    2026-06-06 06:00 watering of 30 mm: 30 cm +2 h, 80 cm +9 h

    """
}

test "water may pass a working probe in 12 hours, and not in 13" with scenarios {
  file = hourly_file("10cm,30cm,60cm", 150, at => {
    top = if at < 31 { 22 } else if at < 127 { 26 } else { 30 }
    deep = if at < 44 { 26 } else if at < 141 { 28 } else { 30 }
    "{top},24,{deep}"
  })

  entries = """
    start,end,kind,mm
    2026-06-02 06:00,2026-06-02 07:00,watering,20
    2026-06-06 06:00,2026-06-06 07:00,watering,20
    """
  expect summary_of(file, entries) == """
    2 waterings and 0 rains logged. No readings below the roots, so losses can't be seen. 1 unexplained rise.

    10 cm: full not revealed, thirsty not revealed
    30 cm: full not revealed, thirsty not revealed
    60 cm: full not revealed, thirsty not revealed

    2026-06-02 06:00 watering of 20 mm: 10 cm +60 min, 60 cm +14 h
    2026-06-06 06:00 watering of 20 mm: 10 cm +60 min

    2026-06-06 21:00 unexplained rise of 2.0 points at 60 cm

    """
}

test "a slow climb that a day's drinking interrupts is listed as one rise" with scenarios {
  corners = [(0, 22.0), (20, 22.0), (30, 25.0), (44, 24.5), (68, 27.0), (120, 27.0)]
  expect output_of(file_of([probe_through(corners, per_hour: 1)]), "--roots 80 --summary") == """
    0 waterings and 0 rains logged. No readings below the roots, so losses can't be seen. 1 unexplained rise.

    30 cm: full not revealed, thirsty not revealed

    2026-06-01 21:00 unexplained rise of 5.0 points at 30 cm

    """
}

// The vines slow at 23%. The soil then gains 0.7 points a day for ten days, and they drink again.
test "a slow refill doesn't erase the thirsty level" with scenarios {
  uses = List.filled(6, 1.0) + List.filled(5, 0.3) + List.filled(10, 0.0) + List.filled(4, 1.0)
  file = hourly_file("30cm", 600, at => {
    refill = 0.7 * F64((at - 264).clamp(0, 240)) / 24.0
    after_drinking(29.0 + refill, uses, at, daylight: (7, 20))
  })

  expect output_of(file, "--roots 80 --summary") == """
    0 waterings and 0 rains logged. No readings below the roots, so losses can't be seen. 0 unexplained rises.

    30 cm: full not revealed, thirsty 23.0%

    """
}

test "a time with a zone is refused, with its line" with scenarios {
  file = "time,30cm\n2026-06-01T05:00,22\n2026-06-01T06:00:00Z,22\n"
  message = "'2026-06-01T06:00:00Z' isn't a local time such as 2026-07-01 06:30"
  expect outcome_of(file, "--roots 80 --summary") == refusal(1, "readings.csv: line 3: {message}")
}

test "the summary doesn't overwrite the log" with scenarios {
  entries = "start,end,kind,mm\n2026-06-01 01:00,2026-06-01 02:00,rain,4\n"
  with_files(hourly_file("30cm", 3, _ => "22.00"), entries, scene: () => {
    expect run_command("readings.csv --log log.csv --roots 80 --summary -o ./log.csv")
      == refusal(2, "--out is one of the inputs")
    expect read_file("log.csv") == entries
  })
}
