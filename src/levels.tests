import ./helpers { probe_through, with_gap }
import ./probes { Probe }
import ./rises

// A probe that starts at 35% at nightfall, and falls by these amounts each night and the day after.
fn drying(falls: [(F64, F64)]) -> Probe {
  var level = 35.0, corners: List<(Int, F64)> = [(22, level)]
  for day, (by_night, by_day) in falls {
    corners.push((24 * day + 29, level - by_night))
    level -= by_night + by_day
    corners.push((24 * day + 46, level))
  }

  probe_through(corners)
}

fn spells_of(probe: Probe) -> List<Spell> { spells.between(rises.find(probe, 1), probe, []) }
fn full_of(probe: Probe) -> Moisture? { full(spells_of(probe))?.moisture }

test "the full level is where overnight drainage stops" {
  expect full_of(drying([(2.0, 2.0), (0.3, 0.6), (0.0, 0.6), (0.0, 0.6)])) == 30.4
}

test "soil that never drains, or never stops, has no full level" {
  expect full_of(drying([(0.0, 1.0); 6])) is none
  expect full_of(drying([(0.5, 1.0); 6])) is none
}

test "a stop that's hidden in a gap gives no full level" {
  probe = drying([(2.0, 2.0), (0.0, 1.0), (0.0, 1.0), (0.0, 1.0)])
  expect full_of(with_gap(probe, 40, 80)) is none
}

test "a light watering that settles lower doesn't drag the full level down" {
  probe = drying([(2.0, 0.0), (0.0, 9.0), (0.0, -3.0), (1.0, 0.0), (0.0, 1.0)])
  level = full(spells_of(probe)) else panic("it drained twice")
  expect level.evidence.map(stop => stop.moisture) == [33.02, 26.01]
  expect level.moisture == 33.02
}
