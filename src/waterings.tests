import ./helpers { hour }
import ./sheet { Mistake }

test "entries are sorted, and other columns are ignored" {
  log = parse("""
    start,end,kind,mm,note
    2026-06-02 06:00,2026-06-02 09:00,watering,12.5,block A
    2026-06-01 03:00,,Rain,,
    """)
  expect log == [
    Watering { kind: :rain, start: hour(3), end: hour(3) },
    Watering { kind: :watering, start: hour(30), end: hour(33), amount: 12.5 },
  ]
  expect log[1].description() == "2026-06-02 06:00 watering of 12.5 mm"
}

test "a date by itself is the whole day, and a dry day is left out" {
  expect parse("start,kind,mm\n2026-06-01,rain,4\n2026-06-02,rain,0\n")
    == [Watering { kind: :rain, start: hour(0), end: hour(24) - 1s, amount: 4.0 }]
}

test "a log may have no entries, but needs its columns" {
  expect parse("start,kind\n").is_empty()
  expect parse("start,mm\n") fails Mistake { line: 1, .. }
}

test "an entry that makes no sense is refused, with its line" {
  entry = each(
    "2026-06-02,2026-06-01,rain,1",
    "2026-06-01,,snow,1",
    "2026-06-01,,rain,-1",
    "2026-06-01,,rain,nan",
    ",,rain,1",
  )
  expect parse("start,end,kind,mm\n{entry}\n") fails Mistake { line: 2, .. }
}
