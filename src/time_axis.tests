import ./helpers { hour }

fn labels(days: Int) -> List<Text> {
  ticks(Period { from: hour(0), until: hour(24 * days) }).map(tick => tick.label)
}

test "the ticks are hours, days or months, to suit the period" {
  expect labels(1)[..2].join(", ") == "1 Jun, 03:00"
  expect labels(40)[..2].join(", ") == "1 Jun, 5 Jun"
  expect labels(365)[..2].join(", ") == "Jun 2026, Jul 2026"
}

test "there are never too few ticks, or too many" (days: u16) {
  expect 6 <= labels(Int(days) + 1).size <= 16
}
