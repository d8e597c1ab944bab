import ./helpers { probe_through, watering_at }

fn rising_at(start: Int, depth: Depth) -> Probe {
  probe_through([(0, 20.0), (start, 20.0), (start + 1, 25.0), (200, 25.0)], depth)
}

// One watering reaches 30 cm, and there's another probe at 90 cm.
fn is_lost(deep: Probe, roots: Depth) -> Bool {
  survey = Survey([rising_at(6, 30), deep], [watering_at(5)], roots, 1)
  survey.fronts[0].loss(roots) is not none
}

test "water is lost if it reaches a probe below the roots, and not one level with them" {
  expect is_lost(rising_at(20, 90), roots: 89)
  expect not is_lost(rising_at(20, 90), roots: 90)
}

test "a glitch below the roots isn't lost water" {
  var deep = probe_through([(0, 20.0), (200, 20.0)], 90)
  deep.readings[120].moisture = 45
  expect not is_lost(deep, roots: 60)
}

test "an unrelated rise below the roots isn't lost water" {
  expect not is_lost(rising_at(each(1, 150), 90), roots: 60)
}

test "losses can't be seen without readings from below the roots" {
  expect not Survey([rising_at(6, 30), Probe { depth: 90, readings: [] }], [], 60, 1)
    .can_see_losses()
  expect Survey([rising_at(6, 90)], [], 60, 1).can_see_losses()
}
