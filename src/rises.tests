import random
import ./helpers { as_trace, between, hour, probe_through, with_gap, with_noise }
import ./probes { Moisture }

fn rises_in(probe: Probe) -> List<Rise> { find(as_trace(probe), 1) }
fn rises_through(corners: [(Int, F64)]) -> List<Rise> { rises_in(probe_through(corners)) }

test "a rise runs from the foot of the climb to its top" {
  expect rises_through([(0, 21.0), (6, 20.0), (7, 26.0), (20, 23.0)]) == [
    Rise {
      depth: 30,
      before: hour(6),
      arrival: Reading { at: hour(6) + 10m, moisture: 21 },
      peak: hour(7),
      gain: 6,
    },
  ]
}

test "a gain has to reach the least rise, and within a day" {
  expect rises_through([(0, 20.0), (1, 21.0), (9, 21.0)]).size == 1
  expect rises_through([(0, 20.0), (1, 20.99), (9, 20.99)]).is_empty()
  expect rises_through([(0, 20.0), (240, 25.0)]).is_empty()
}

test "a slow climb over days is one rise" {
  expect rises_through([(0, 20.0), (10, 20.0), (82, 24.0)]).map(rise => rise.gain) == [4]
}

test "a fall or a long pause separates two rises" {
  expect rises_through([(0, 20.0), (1, 25.0), (2, 24.0), (3, 28.0)]).size == 2
  expect rises_through([(0, 20.0), (1, 25.0), (5, 25.0), (6, 28.0)]).size == 2
  expect rises_through([(0, 20.0), (1, 25.0), (2, 25.0), (3, 28.0)]).size == 1
}

test "a climb may pause for as long as it has lasted, from 2 hours to 6" {
  (climb, pause, count) = each((1, 1, 1), (1, 3, 2), (4, 3, 1), (4, 5, 2), (10, 5, 1), (10, 7, 2))
  corners = [(0, 20.0), (climb, 40.0), (climb + pause, 40.0), (climb + pause + 1, 45.0)]
  expect rises_through(corners).size == count
}

test "a slow climb is a new rise after a day's rest, or after a fall" {
  expect rises_through([(0, 20.0), (1, 25.0), (40, 24.9), (60, 26.4)]).size == 2
  expect rises_through([(0, 20.0), (1, 25.0), (5, 23.0), (25, 24.5)]).size == 2
}

test "a slow tail that stalls by day is still the same rise" {
  found = rises_through([(0, 20.0), (10, 23.0), (20, 22.9), (34, 24.2), (50, 24.2)])
  expect found.map(rise => (rise.peak, rise.gain)) == [(hour(34), 4.2)]
}

test "a wobble beforehand doesn't make the arrival early" {
  found = rises_through([(0, 20.0), (8, 20.4), (12, 20.3), (16, 22.0)])
  expect found.map(rise => rise.before) == [hour(12)]
}

test "a rise is found across a gap of hours, but not one of days" {
  probe = probe_through([(0, 20.0), (30, 20.0), (31, 26.0), (70, 26.0)])
  found = rises_in(with_gap(probe, 28, 34))
  expect found.map(rise => (rise.before, rise.arrival.at)) == [(hour(28), hour(34))]
  expect rises_in(with_gap(probe, 10, 60)).is_empty()
}

test "a gap in the middle of a climb doesn't cut it in two" {
  probe = probe_through([(0, 20.0), (9, 20.0), (17, 28.0), (60, 28.0)])
  found = rises_in(with_gap(probe, 11, 14))
  expect found.map(rise => (rise.before, rise.peak, rise.gain)) == [(hour(9), hour(17), 8)]
}

test "a climb that had stopped before a gap, or hadn't resumed by its end, is over" {
  probe = probe_through([(0, 20.0), (6, 28.0), (20, 28.0), (21, 32.0), (60, 32.0)])
  (from, to) = each((8, 24), (6, 19))
  expect rises_in(with_gap(probe, from, to)).size == 2
}

test "water that came in a gap isn't dated by a wobble before it" {
  probe = probe_through([(0, 20.0), (6, 20.0), (12, 20.2), (16, 20.2), (17, 22.0), (60, 22.0)])
  found = rises_in(with_gap(probe, 12, 30))
  expect found.map(rise => (rise.before, rise.arrival.at)) == [(hour(12), hour(30))]
}

test "on any trace, rises are in order and don't overlap" (
  steps: List<(u8, Moisture)>,
  least_rise: LeastRise,
) {
  var trace = Trace { depth: 30, readings: [] }, at = hour(0)
  for (minutes, moisture) in steps {
    at += 1m * (1 + Int(minutes))
    trace.readings.push(Reading { at, moisture })
  }

  var previous_peak = hour(0)
  for rise in find(trace, least_rise) {
    expect previous_peak <= rise.before < rise.arrival.at <= rise.peak
    expect rise.gain >= least_rise
    previous_peak = rise.peak
  }
}

// A trace, and the hour when its last water came.
data Story { corners: List<(Int, F64)>, came: Int }

// The trace goes on to climb at a steady pace, by enough for a rise, and then stays there.
fn then_water(corners: [(Int, F64)], points: F64, per_day: F64) -> Story {
  (came, level) = corners[corners.size - 1]
  hours = (points * 24.0 / per_day).ceil().to_int_clamped(1, 1000)
  top = level + per_day * F64(hours) / 24.0
  Story { corners: corners + [(came + hours, top), (came + hours + 12, top)], came }
}

fn Story.rises(self, per_hour: Int, noise: F64 = 0.0, seed: Int = 0) -> List<Rise> {
  find(Trace.of(with_noise(probe_through(@corners, per_hour: per_hour), noise, seed)), 1)
}

fn Story.is_dated_by(self, rise: Rise, within: Duration) -> Bool {
  hour(@came) - within < rise.arrival.at <= hour(@came) + within
}

// From barely a rise to a flood, and as often slow as steep.
fn any_pace(edit rng: random.Rng) -> F64 { 1.1 * (40.0).pow(rng.float()) }

test "whatever small gains came first, a climb after 6 flat hours is dated when it came" {
  per_hour = each(1, 3, 12)
  for seed in 0..1000 {
    var rng = random.new(seed), corners: List<(Int, F64)> = [(0, 22.0), (30, 22.0)]
    var at = 30, level = 22.0
    count = 1 + rng.below(2)
    for _ in 0..count {
      at += 1 + rng.below(4)
      level += between(edit rng, 0.05, 0.98) / F64(count)
      corners.push((at, level))

      // Half of the time, some of it drains away.
      at += 6 + rng.below(2) * rng.below(16)
      level -= F64(rng.below(2)) * between(edit rng, 0.0, 0.3)
      corners.push((at, level))
    }

    story = then_water(corners, between(edit rng, 1.1, 6.0), any_pace(edit rng))
    found = story.rises(per_hour)

    // Removing glitches flattens a trough, which can cost one more reading.
    expect found.size == 1 and story.is_dated_by(found[0], 1h + 1h / per_hour)
  }
}

test "on a noisy probe, a climb after a small gain and a rest is dated right 19 times in 20" {
  (per_hour, rest) = (each(1, 3, 12), each(6, 10, 16))
  (per_day, noise, within) = each((22.0, 0.08, 1h), (3.6, 0.03, 3h))
  story = then_water([(0, 22.0), (19, 22.0), (20, 22.8), (20 + rest, 22.8)], 4.0, per_day)
  trials = List.filled_by(200, seed => story.rises(per_hour, noise, seed))
  expect trials.count(found => found.any(rise => story.is_dated_by(rise, within))) >= 190
}

test "a small gain still counts toward a climb that's no rise by itself, or that soon follows" {
  (rest, gain) = each((10, 0.5), (5, 9.0))
  corners = [(0, 22.0), (19, 22.0), (20, 22.8), (20 + rest, 22.8), (30 + rest, 22.8 + gain)]
  expect rises_through(corners).map(rise => rise.before) == [hour(19)]
}

// A rise that peaks at hour 30, at 30%.
fn first_rise(edit rng: random.Rng) -> List<(Int, F64)> {
  before = 30.0 - between(edit rng, 1.5, 6.0)
  [(0, before), (29 - rng.below(12), before), (30, 30.0)]
}

test "a climb after 18 hours of falling is a rise of its own, dated when it came" {
  per_hour = each(1, 3, 12)
  for seed in 0..1000 {
    var rng = random.new(seed), corners = first_rise(edit rng)
    (hours, fall) = (18 + rng.below(2) * rng.below(12), between(edit rng, 0.2, 1.2))

    // It may fall faster at first, as drainage does, or later, as drinking does.
    corners.push((30 + hours / 2, 30.0 - fall * between(edit rng, 0.3, 0.7)))
    corners.push((30 + hours, 30.0 - fall))
    story = then_water(corners, between(edit rng, 1.2, 6.0), any_pace(edit rng))
    found = story.rises(per_hour)
    expect found.size == 2 and story.is_dated_by(found[1], 1h + 1h / per_hour)
  }
}

test "on a noisy probe, a climb after 22 hours of falling is a rise of its own 9 times in 10" {
  (per_hour, noise) = (each(1, 3, 12), each(0.03, 0.08))
  story = then_water([(0, 30.0), (16, 30.0), (18, 31.5), (40, 30.7)], 3.6, 3.6)
  trials = List.filled_by(200, seed => story.rises(per_hour, noise, seed))
  expect trials.count(found => found.size == 2 and story.is_dated_by(found[1], 3h)) >= 180
}

test "a slow climb that only a day's drinking interrupts is one rise, with a still night or not" {
  per_hour = each(1, 3, 12)
  for seed in 0..1000 {
    var rng = random.new(seed), corners = first_rise(edit rng)
    (night, day, fall) = (rng.below(10), 8 + rng.below(7), between(edit rng, 0.1, 0.9))
    dawn = 30 + rng.below(night + 1)
    corners.extend([(dawn, 30.0), (dawn + day, 30.0 - fall), (30 + night + day, 30.0 - fall)])
    story = then_water(corners, between(edit rng, 1.2, 6.0), between(edit rng, 1.2, 3.3))
    expect story.rises(per_hour).size == 1
  }
}
