import ./sheet { Mistake }

fn stack() -> List<Probe> {
  [Probe { depth: 10, readings: [] }, Probe { depth: 30, readings: [] }]
}

test "rows and columns may be in any order, and a blank gives no level" {
  expect parse("Thirsty,note,depth,full\n1,clay,30CM,100\n\n ,,10,25.126\n", stack())
    == [Given { depth: 30, full: 100, thirsty: 1 }, Given { depth: 10, full: 25.13, thirsty: none }]
}

test "a file may have no rows, but needs its columns" {
  expect parse("depth,full,thirsty\n", stack()).is_empty()
  expect parse(
    each("", "depth,full,thristy\n", "depth,thirsty\n", "full,thirsty\n"),
    stack(),
  ) fails Mistake { line: 1, .. }
}

test "a row that makes no sense is refused, with its line" {
  row = each(
    "30,30,28.01",
    "30,22,30",
    "30,100.001,",
    "30,,0.996",
    "30,0,",
    "30,nan,",
    "30,,NA",
    "10cm,,",
    "20,30,22",
    ",30,22",
  )
  expect parse("depth,full,thirsty\n10,30,28\n{row}\n", stack()) fails Mistake { line: 3, .. }
}

// The record revealed a full level of 30 and a thirsty level of 24.
fn chosen(full: Moisture?, thirsty: Moisture?) -> (Moisture?, Moisture?) {
  revealed = Levels {
    full: Level { moisture: 30, evidence: [] },
    thirsty: Level { moisture: 24, evidence: [] },
  }

  targets = choose(revealed, Given { depth: 10, full, thirsty })
  (targets.full?.moisture, targets.thirsty?.moisture)
}

test "a given level replaces a revealed one" {
  expect chosen(none, none) == (30, 24)
  expect chosen(26, none) == (26, 24)
  expect chosen(none, 28) == (30, 28)
  expect chosen(20, 10) == (20, 10)
}

test "a revealed level gives way to a given one that's too close, or beyond it" {
  expect chosen(25.99, none) == (25.99, none)
  expect chosen(20, none) == (20, none)
  expect chosen(none, 28.01) == (none, 28.01)
  expect chosen(none, 35) == (none, 35)
}
