import ./field
import ./helpers { hour, probe_through, watering_at, with_gap }

fn rising_at(start: Int, depth: Depth) -> Probe {
  probe_through([(0, 20.0), (start, 20.0), (start + 1, 25.0), (200, 25.0)], depth)
}

// One watering reaches 30 cm, and there's another probe at 90 cm.
fn is_lost(deep: Probe, roots: Depth) -> Bool {
  survey = Survey([rising_at(6, 30), deep], [watering_at(5)], roots, 1)
  survey.fronts[0].loss(roots) is not none
}

test "water is lost if it reaches a probe below the roots, and not one level with them" {
  expect is_lost(rising_at(20, 90), roots: 89)
  expect not is_lost(rising_at(20, 90), roots: 90)
}

test "a glitch below the roots isn't lost water" {
  var deep = probe_through([(0, 20.0), (200, 20.0)], 90)
  deep.readings[120].moisture = 45
  expect not is_lost(deep, roots: 60)
}

test "an unrelated rise below the roots isn't lost water" {
  expect not is_lost(rising_at(each(1, 150), 90), roots: 60)
}

test "losses can't be seen without readings from below the roots" {
  expect not Survey([rising_at(6, 30), Probe { depth: 90, readings: [] }], [], 60, 1)
    .can_see_losses()
  expect Survey([rising_at(6, 90)], [], 60, 1).can_see_losses()
}

fn survey_of(stack: [Probe]) -> Survey { Survey(stack, field.log(), field.roots, 1) }

test "a simulated season's waterings, losses and leak are found" {
  survey = survey_of(field.record(each(0..10), noise: each(0.0, 0.04, 0.1)))
  expect "{survey.fronts.map(front => front.rises.map(rise => rise.depth))}"
    == "[[10, 30, 50, 70, 100], [], [10, 30], [10, 30, 50, 70, 100], [10, 30]]"
  expect survey.fronts.map(front => front.loss(field.roots) is not none)
    == [true, false, false, true, false]
  expect survey.unexplained.size == 1
  expect field.leak().start <= survey.unexplained[0].arrival.at <= field.leak().start + 1h
}

fn credited_depths(survey: Survey) -> List<List<Depth>> {
  survey.fronts.map(front => front.rises.map(rise => rise.depth))
}

test "an outage of under a day leaves no more unexplained, whenever it comes in a watering" {
  set_time_limit(120s)
  (stack, length) = (field.record(0), each(2, 3, 5, 12, 23))
  whole = survey_of(stack)
  first_hour = (field.log()[each(0, 3)].start - hour(0)).seconds() / 3600
  for start in first_hour - 2..first_hour + 30 {
    survey = survey_of(stack.map(probe => with_gap(probe, start, start + length)))
    expect survey.unexplained == whole.unexplained

    // In a longer outage, a small rise can come and drain away unseen.
    if length <= 12 { expect credited_depths(survey) == credited_depths(whole) }
  }
}

test "a simulated season's levels are close to the true ones" {
  for layer in survey_of(field.record(each(0..10), noise: each(0.0, 0.04, 0.1))).layers {
    depth = layer.trace.depth
    full = layer.levels.full else panic("every depth drained")
    expect (F64(full.moisture) - field.true_full(depth)).abs() <= 0.75

    // Only the top three dry out far enough.
    expect (layer.levels.thirsty is not none) == (depth <= 50)
    if layer.levels.thirsty is some(thirsty) {
      expect (F64(thirsty.moisture) - field.true_thirsty(depth)).abs() <= 1.5
    }
  }
}

test "a longer outage keeps the thirsty levels that a simulated season had revealed by then" {
  set_time_limit(120s)
  length = each(25, 48, 120)

  // Only the top three dry out far enough.
  stack = field.record(each(0..3), noise: each(0.04, 0.1)).filter(probe => probe.depth <= 50)
  for start in 24 * 19..24 * 30 by 7 {
    so_far = survey_of(stack.map(probe => with_gap(probe, start, 24 * 99)))
    whole = survey_of(stack.map(probe => with_gap(probe, start, start + length)))
    for index, layer in so_far.layers {
      if layer.levels.thirsty is not none { expect whole.layers[index].levels.thirsty is not none }
    }
  }
}

// Slower soil drains more evenly, so that it's harder to tell from uptake.
test "in any soil, whenever it's watered, a thirsty level is where the vines really slowed" {
  set_time_limit(120s)
  log = [field.water(:watering, 1, 2 * each(0..12), 8, each(30.0, 40.0, 60.0))]
  (permeability, vigor) = (each(1.0, 0.5, 0.3, 0.15), each(0.5, 1.0))
  stack = field.record(0, noise: 0.0, vigor, permeability, inflows: log)
  layers = Survey(stack, log, field.roots, 1).layers
  expect layers[0].levels.thirsty is not none
  for layer in layers {
    if layer.levels.thirsty is some(thirsty) {
      expect (F64(thirsty.moisture) - field.true_thirsty(layer.trace.depth)).abs() <= 2.0
    }
  }
}

test "dormant vines reveal no thirsty level, however noisy the probes" {
  survey = survey_of(field.record(each(0..10), noise: each(0.0, 0.04, 0.1, 0.2), vigor: 0.0))
  expect survey.layers.all(layer => layer.levels.thirsty is none)
}

test "losses can't be seen on days after the deep probe died" {
  var survey = Survey([rising_at(6, 90)], [], 60, 1)
  survey.narrow_to(Period { from: hour(240), until: hour(264) })
  expect not survey.can_see_losses()
}
