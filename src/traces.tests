import random
import ./helpers { as_trace, hour, percent, probe_through }

test "a glitch is removed, high or low, even at either end" {
  flat = probe_through([(0, 20.0), (1, 20.0)])
  var glitched = copy flat
  glitched.readings[each(0..7)].moisture = if each(true, false) { 60 } else { 0 }
  expect Trace.of(glitched) == as_trace(flat)
}

test "a glitch may last 20 minutes, and no longer" {
  flat = probe_through([(0, 20.0), (2, 20.0)])
  var glitched = copy flat
  count = each(2, 3)
  for index in 0..count { glitched.readings[5 + index].moisture = 0 }
  expect Trace.of(glitched) == as_trace(if count == 2 { flat } else { glitched })
}

// Leaves only hourly readings before the given hour.
fn hourly_until(probe: Probe, end: Int) -> Probe {
  kept = probe.readings.filter(one => one.at >= hour(end) or one.at.seconds() % 3600 == 0)
  Probe { ..probe, readings: kept }
}

test "a glitch is removed from frequent readings that follow many hourly ones" {
  flat = hourly_until(probe_through([(0, 20.0), (200, 20.0)]), 190)
  var glitched = copy flat
  for index in 220..222 { glitched.readings[index].moisture = 40 }
  expect Trace.of(glitched) == as_trace(flat)
}

test "a two-hour peak is kept in hourly readings that many frequent ones follow" {
  corners = [(0, 20.0), (5, 20.0), (6, 26.0), (7, 26.0), (8, 20.0), (200, 20.0)]
  probe = hourly_until(probe_through(corners), 20)
  expect Trace.of(probe) == as_trace(probe)
}

fn trace_of(readings: [Reading]) -> List<Reading> {
  Trace.of(Probe { depth: 30, readings }).readings
}

test "whatever the logger did at other times, a part of the record gets the same trace" {
  var rng = random.new(0), readings = List<Reading>(), at = hour(0)
  for _ in 0..3 {
    minutes = each(1, 5, 10, 15, 60)
    for _ in 0..40 {
      at += 1m * minutes
      readings.push(Reading { at, moisture: percent(20.0 + rng.float()) })
    }
  }

  // Only the readings near a cut may differ.
  whole = trace_of(readings)
  for first in 0..=80 by 10 {
    expect trace_of(readings[first..first + 40])[4..36] == whole[first + 4..first + 36]
  }
}

test "a real climb is left as it was" {
  probe = probe_through([(0, 20.0), (1, 20.0), (2, 30.0), (3, 30.0)])
  expect Trace.of(probe) == as_trace(probe)
}
