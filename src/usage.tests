import ./helpers { as_trace, hour, probe_through, rise_at, watering_at, with_gap }
import ./probes { Probe }

// It loses each day's points in turn, from hour 0.
fn losing(falls: [F64]) -> Probe {
  probe_through(List.filled_by(falls.size + 1, day => (24 * day, 90.0 - falls[..day].sum())))
}

fn use_of(
  probe: Probe,
  log: [Watering] = [],
  rises: [Rise] = [],
  thirsty: Moisture = 1,
) -> DailyUse? {
  measure(as_trace(probe), probe.readings[probe.readings.size - 1].at, thirsty, log, rises)
}

test "use is the median fall of the last seven spans" {
  expect use_of(losing([9.0, 1.0, 2.0, 3.0, 7.0, 6.0, 5.0, 4.0])) == 4
  expect use_of(losing([0.01, 0.02])) == 0.015
  expect use_of(losing([-0.5, 0.0, -0.2])) == -0.2
}

test "one span is too few to measure use" { expect use_of(losing([1.0])) is none }

test "a span's end takes the latest value in the 90 minutes up to it" {
  trace = as_trace(with_gap(losing([2.4, 2.4, 0.0]), 22, 25))
  expect measure(trace, hour(71) + 30m, 1, [], []) == 1.3
  expect measure(trace, hour(71) + 30m + 1s, 1, [], []) is none
}

// Each span has a different fall, so the median shows which were skipped.
fn five_days() -> Probe { losing([1.0, 2.0, 8.0, 4.0, 5.0]) }

test "an entry spoils a span that it's in, or up to 24 hours before, ends included" {
  expect use_of(five_days()) == 4
  expect use_of(five_days(), [watering_at(60)]) == 2

  early = watering_at(-25)
  expect use_of(five_days(), [early]) == 4.5
  expect use_of(five_days(), [Watering { ..early, end: early.end - 1s }]) == 4

  late = watering_at(120)
  expect use_of(five_days(), [late]) == 3
  expect use_of(five_days(), [Watering { ..late, start: late.start + 1s }]) == 4

  expect use_of(five_days(), [Watering { ..early, end: late.end }]) is none
}

test "a rise spoils a span that it arrives in, or up to 24 hours before, ends included" {
  (arrival, expected) = each((-25, 4.0), (-24, 4.5), (60, 2.0), (120, 3.0), (121, 4.0))
  expect use_of(five_days(), rises: [rise_at(30, arrival)]).map(use => F64(use)) == expected
}

test "a span is skipped if either end is at or below the thirsty level" {
  // The third day ends at 79%, and the fourth starts there.
  expect use_of(losing([1.0, 2.0, 8.0]), thirsty: 78.99) == 2
  expect use_of(losing([1.0, 2.0, 8.0]), thirsty: 79) == 1.5
  expect use_of(losing([1.0, 2.0, 8.0, -1.0]), thirsty: 79) == 1.5
}

// The soil falls by 2 points on each of the first eight days, and then by 1 on each of seven.
test "older spans only count if fewer than two of the last seven are left" {
  probe = losing(List.filled(8, 2.0) + List.filled(7, 1.0))
  expect use_of(probe, thirsty: 71.99) == 1
  expect use_of(probe, thirsty: 72) == 2
}
