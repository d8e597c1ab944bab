import ./sheet { Mistake }

fn moistures(text: Str) -> Text {
  parse(text).map(probe => "{probe.depth}: {probe.readings.map(one => one.moisture)}").join("; ")
}

test "columns are put in depth order, and rows in time order" {
  expect moistures("100 cm, Time ,20cm\n3,2026-07-01 06:10,4\n1,2026-07-01 06:00,2\n")
    == "20: [2.00, 4.00]; 100: [1.00, 3.00]"
}

test "missed readings and empty rows are left out" {
  expect moistures("time,10,20,30,40\r\n2026-07-01 06:00,,NA,NaN,21.456\r\n,,,,\r\n")
    == "10: []; 20: []; 30: []; 40: [21.46]"
}

test "a reading of 0 is a missed one" {
  expect moistures("time,10,20,30\n2026-07-01 06:00,0.0,0.01,1\n")
    == "10: []; 20: [0.01]; 30: [1.00]"
}

test "readings at the same time are averaged" {
  expect moistures("time,10\n2026-10-25 02:30,20\n2026-10-25 02:30,21\n") == "10: [20.50]"
}

test "a moisture that's out of range is refused, with its line" {
  cell = each("-9999", "100.01", "wet", "inf", "1e300")
  expect parse("time,10\n2026-07-01 06:00,100\n2026-07-01 06:10,{cell}\n") fails Mistake {
    line: 3,
    ..,
  }
}

test "a header that can't be used is refused" {
  header = each("when,10,20", "time,10,battery", "time,10,10cm", "time,0,10", "time,10,10")
  expect parse("{header}\n2026-07-01 06:00,20,20\n") fails Mistake { line: 1, .. }
}

test "a file that isn't CSV is refused, with its line" {
  expect parse("time,10\n2026-07-01 06:00,\"20\n") fails Mistake { line: 2, .. }
  expect parse("time,Time,10\n") fails Mistake { line: 1, .. }
}

test "a file with no readings is refused" {
  expect parse(each("", "time,10\n", "time\n2026-07-01 06:00\n")) fails Mistake { .. }
}

// These are in thousandths, so some round to 0 or to 1.
const cells: List<Int?> = [none, 0, 4, 250, 994, 996, 1000, 25_000]

test "a file is refused as fractions just when it has moistures, and all were written under 1" {
  row = [cells[each(0..8)], cells[each(0..8)], cells[each(0..8)]]
  written = row.map(cell => cell.map(count => (F64(count) / 1000.0).to_fixed(3)) else "NA")

  // Rows with the same time are averaged.
  later = each("06:00", "07:00")
  text =
    "time,10,20\n2026-07-01 06:00,{written[0]},{written[1]}\n2026-07-01 {later},{written[2]},\n"
  var message = ""
  _ = parse(text) catch e {
    message = e.message
    []
  }

  largest = row.filter_map(cell => cell).max() else 0
  expect message.contains("fractions") == (0 < largest < 1000)
  expect message.is_empty() == (largest >= 1000)
}
