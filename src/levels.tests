import random
import ./helpers { as_trace, between, hour, percent, probe_through, with_gap }
import ./level_noise { LevelNoise }
import ./probes { Probe }
import ./rises

// A probe that starts at 35% at nightfall, and falls by these amounts each night and the day after.
fn falling_by(falls: [(F64, F64)]) -> Probe {
  var level = 35.0, corners: List<(Int, F64)> = [(22, level)]
  for day, (by_night, by_day) in falls {
    corners.push((24 * day + 29, level - by_night))
    level -= by_night + by_day
    corners.push((24 * day + 46, level))
  }

  probe_through(corners)
}

fn spells_of(probe: Probe) -> List<Spell> {
  trace = as_trace(probe)
  spells.between(rises.find(trace, 1), trace, LevelNoise(probe), [])
}

fn full_of(probe: Probe) -> Moisture? { estimate(spells_of(probe), true).full?.moisture }
fn thirsty_of(probe: Probe) -> Moisture? { estimate(spells_of(probe), true).thirsty?.moisture }

test "the full level is where overnight drainage stops" {
  expect full_of(falling_by([(2.0, 2.0), (0.3, 0.6), (0.0, 0.6), (0.0, 0.6)])) == 30.4
}

test "drainage shows even if it only gets going on the second night" {
  expect full_of(falling_by([(0.2, 1.4), (0.6, 0.8), (0.0, 0.0), (0.0, 0.0)])) == 32
}

test "a stop is put in the day before the still night, or on that night if nothing was drunk" {
  (by_day, hours, moisture) = each((0.6, 37, 32.3), (-0.2, 49, 32.0))
  level = full_level.find(spells_of(falling_by([(2.0, 1.0), (0.0, by_day), (0.0, 0.0)])))
  expect level?.evidence == [Reading { at: hour(hours) + 25m, moisture: percent(moisture) }]
}

test "soil that never drains, or never stops, has no full level" {
  expect full_of(falling_by([(0.0, 1.0); 6])) is none
  expect full_of(falling_by([(0.5, 1.0); 6])) is none
}

test "a pause in drainage isn't a stop" {
  expect full_of(falling_by([(0.76, 0.0), (0.06, 1.07), (0.54, 1.18), (0.41, 0.83)])) is none
}

test "a stop is only a pause if drainage resumes within three nights of the first still one" {
  still_nights = each(1..9)
  falls = [(1.0, 0.0)] + List.filled(still_nights, (0.0, 0.0)) + [(0.5, 0.0), (0.0, 0.0)]
  expect (full_of(falling_by(falls)) is none) == (still_nights <= 3)
}

test "a stop that's hidden in a gap gives no full level" {
  probe = falling_by([(2.0, 2.0), (0.0, 1.0), (0.0, 1.0), (0.0, 1.0)])
  expect full_of(with_gap(probe, 40, 80)) is none
}

test "a light watering that settles lower doesn't drag the full level down" {
  probe = falling_by([(2.0, 0.0), (0.0, 9.0), (0.0, -3.0), (1.0, 0.0), (0.0, 1.0)])
  level = full_level.find(spells_of(probe)) else panic("it drained twice")
  expect level.evidence.map(stop => stop.moisture) == [33.02, 26]
  expect level.moisture == 33.02
}

// A probe that's still by night, and falls by these amounts by day.
fn drinking(uptakes: [F64]) -> Probe {
  falling_by(uptakes.map(uptake => (0.0, uptake)) + [(0.0, 0.0)])
}

const running_dry: List<F64> = [1.0, 1.0, 1.0, 1.0, 0.7, 0.5, 0.35, 0.25]

test "the thirsty level is where daytime uptake slows" {
  expect thirsty_of(drinking(running_dry)) == 31
}

test "there's no thirsty level below the roots" {
  expect estimate(spells_of(drinking(running_dry)), has_roots: false).thirsty is none
}

test "steady uptake gives no thirsty level, even after one scorching day" {
  expect thirsty_of(drinking([1.0; 9])) is none
  expect thirsty_of(drinking([1.0, 2.5, 1.0, 1.0, 1.0, 1.0])) is none
}

test "uptake of under 0.2 a day is too faint to be seen slowing" {
  expect thirsty_of(drinking([0.2, 0.2, 0.2, 0.2, 0.0, 0.0, 0.0])) == 34.2
  expect thirsty_of(drinking([0.19, 0.19, 0.19, 0.19, 0.0, 0.0, 0.0])) is none
}

test "dull days aren't taken for thirst" {
  // They're too few, or uptake recovers, or it's brisk in drier soil after the next watering.
  expect thirsty_of(drinking([1.0, 1.0, 1.0, 0.3, 0.3])) is none
  expect thirsty_of(drinking([1.0, 1.0, 1.0, 0.3, 0.3, 0.3, 1.0])) is none
  expect thirsty_of(drinking([2.0, 2.0, 0.3, 0.3, 0.3, -3.0, 2.0, 2.0, 2.0])) is none
}

test "drainage that tails off isn't taken for thirst" {
  nightly = [1.0, 0.6, 0.34, 0.3, 0.25, 0.15, 0.1, 0.05, 0.02, 0.01]
  expect thirsty_of(falling_by(nightly.map(fall => (fall, fall * 17.0 / 7.0)))) is none
}

test "drainage that's faster on its second night than on its first isn't taken for thirst" {
  draining: List<(F64, F64)> = [(0.1, 1.24), (0.3, 0.71), (0.08, 0.26)]
  expect thirsty_of(falling_by(draining + List.filled(6, (0.0, 0.25)))) is none
}

test "water that starts to seep in isn't taken for thirst" {
  // The vines drink 0.4 every day, and then 0.48 a day seeps in, which is too slow for a rise.
  expect thirsty_of(falling_by(List.filled(8, (0.0, 0.4)) + List.filled(5, (-0.14, 0.06)))) is none
}

test "thirst is still found on a probe that creeps up every night" {
  falls = running_dry.map(uptake => (-0.1, uptake + 0.1)) + [(-0.1, 0.0)]
  expect thirsty_of(falling_by(falls)) == 31.05
}

test "a slowdown that's hidden in a gap gives no thirsty level" {
  probe = drinking([1.0, 1.0, 1.0, 1.0, 1.0, 1.0, 0.5, 0.4, 0.3, 0.2, 0.1])
  expect thirsty_of(probe) == 29
  expect thirsty_of(with_gap(probe, 108, 180)) is none
}

test "dull days aren't taken for thirst after rain that fell in a long gap" {
  probe = drinking(List.filled(6, 1.0) + [-2.5] + List.filled(5, 0.3))
  expect thirsty_of(probe) is none
  expect thirsty_of(with_gap(probe, 173, 198)) is none
}

test "a slowdown in soil that's nearly full isn't thirst" {
  probe =
    falling_by([(2.0, 0.0), (0.0, 0.5), (0.0, 0.5), (0.0, 0.1), (0.0, 0.1), (0.0, 0.1), (0.0, 0.1)])
  expect full_of(probe) is not none
  expect thirsty_of(probe) is none
}

// The logger is off for some days, and comes back at nightfall to soil that's at `level`.
fn resumed(probe: Probe, days_off: Int, level: F64, later: Probe) -> Probe {
  delay = probe.readings[probe.readings.size - 1].at + 24h * days_off - hour(22)
  moved = later.readings.map(reading => {
    Reading { at: reading.at + delay, moisture: percent(F64(reading.moisture) - 35.0 + level) }
  })

  Probe { ..probe, readings: probe.readings + moved[1..] }
}

// The vines may drink at any pace, but stop before the soil is a point drier than `thirsty`.
fn uncontradicting(edit rng: random.Rng, level: F64, thirsty: F64) -> Probe {
  pace = between(edit rng, 0.1, 2.0)
  days = ((level - thirsty + 0.9) / pace).floor().to_int_clamped(0, 12)
  drinking(List.filled(days, pace) + List.filled(rng.below(5), 0.0))
}

test "no outage or slow refill erases a thirsty level, if nothing later contradicts it" {
  for seed in 0..500 {
    var rng = random.new(seed)
    pace = between(edit rng, 0.4, 1.5)
    slow = List.filled(3 + rng.below(6), pace * between(edit rng, 0.0, 0.5))
    var probe = drinking(List.filled(3 + rng.below(5), pace) + slow)
    thirsty = thirsty_of(probe) else panic("uptake plainly slowed")
    var level = F64(probe.readings[probe.readings.size - 1].moisture)
    refilled = F64(thirsty) + between(edit rng, 0.6, 8.0)
    days_off = [0, 1, 2, 3, 10, 180][rng.below(6)]
    if days_off == 0 {
      per_day = between(edit rng, 0.15, 0.9)
      days = ((refilled - level) / per_day).ceil().to_int_clamped(1, 1000)
      creeping = (-per_day * 7.0 / 24.0, -per_day * 17.0 / 24.0)
      probe = resumed(probe, 0, level, falling_by(List.filled(days, creeping)))
      level += per_day * F64(days)
    } else if rng.below(4) > 0 {
      level = refilled
    }

    probe = resumed(probe, days_off, level, uncontradicting(edit rng, level, F64(thirsty)))
    found = estimate(spells_of(probe), true).thirsty else panic("seed {seed} lost its level")
    expect found.evidence[0].moisture == thirsty
  }
}

test "brisk drinking from drier soil after an outage contradicts a thirsty level" {
  later = drinking([1.0; 9])
  expect thirsty_of(resumed(drinking(running_dry), each(1, 3, 180), 35.0, later)) is none
}

test "a slowdown after an outage counts too, even at a lower pace than before it" {
  (earlier, slowdowns) = each((running_dry, "[31.00, 30.50]"), (List.filled(4, 1.0), "[30.50]"))
  later = drinking([0.5, 0.5, 0.5, 0.5, 0.2, 0.2, 0.2])
  probe = resumed(drinking(earlier), each(1, 3, 180), 32.5, later)
  found = estimate(spells_of(probe), true).thirsty else panic("uptake plainly slowed")
  expect "{found.evidence.map(slowed => slowed.moisture)}" == slowdowns
}

test "vines that only go on slowing after an outage or a shower give no second, lower slowdown" {
  later = drinking([0.25, 0.25, 0.25, 0.1, 0.1, 0.1])
  (days_off, level) = each((3, 29.0), (1, 29.9))
  found = estimate(spells_of(resumed(drinking(running_dry), days_off, level, later)), true).thirsty
  expect found?.evidence.size == 1
}
