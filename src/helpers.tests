// Short ways for tests to write their inputs.
import random
import ./probes { Depth, Moisture, Points, Probe, Reading }
import ./rises { Rise }
import ./sheet { time_text }
import ./traces { Trace }
import ./waterings { Watering }

// Counts from midnight at the start of 1 June 2026, as the owner's files do.
pub fn hour(count: Int) -> Moment {
  (sheet.parse_time("2026-06-01 00:00") else panic("that's a time")) + 1h * count
}

pub fn percent(value: F64) -> Moisture {
  Points.from_float(value, :half_even) else panic("a test's moisture is finite")
}

// A probe that follows straight lines between these hours and moistures.
pub fn probe_through(corners: [(Int, F64)], depth: Depth = 30, per_hour: Int = 6) -> Probe {
  var readings: List<Reading> = [
    Reading { at: hour(corners[0].0), moisture: percent(corners[0].1) },
  ]
  for index in 1..corners.size {
    ((start, from), (end, to)) = (corners[index - 1], corners[index])
    steps = (end - start) * per_hour
    for step in 1..=steps {
      moisture = percent(from + (to - from) * F64(step) / F64(steps))
      readings.push(Reading { at: hour(start) + 1h * step / per_hour, moisture })
    }
  }

  Probe { depth, readings }
}

// A probe that's read every hour. `moisture` is given the hour.
pub fn hourly_probe(hours: Size, moisture: fn(Int) -> F64) -> Probe {
  readings = List.filled_by(hours, at => Reading { at: hour(at), moisture: percent(moisture(at)) })
  Probe { depth: 30, readings }
}

// Takes the readings for a trace just as they are, without looking for glitches.
pub fn as_trace(probe: Probe) -> Trace { Trace { depth: probe.depth, readings: probe.readings } }

pub fn between(edit rng: random.Rng, least: F64, most: F64) -> F64 {
  least + (most - least) * rng.float()
}

// `noise` is a standard deviation, in points.
pub fn with_noise(take probe: Probe, noise: F64, seed: Int) -> Probe {
  var rng = random.new(seed)
  for edit reading in probe.readings {
    reading.moisture = percent(F64(reading.moisture) + noise * rng.normal())
  }

  probe
}

// Drops the readings that are strictly between two hours.
pub fn with_gap(probe: Probe, from: Int, to: Int) -> Probe {
  Probe { ..probe, readings: probe.readings.filter(one => not (hour(from) < one.at < hour(to))) }
}

// Drops the readings that come after an hour.
pub fn up_to(probe: Probe, last_hour: Int) -> Probe {
  Probe { ..probe, readings: probe.readings.filter(one => one.at <= hour(last_hour)) }
}

// A readings file for probes that were all read at the same times.
pub fn file_of(stack: [Probe]) -> Text {
  var file = "time,{stack.map(probe => "{probe.depth}cm").join(",")}\n"
  for row, reading in stack[0].readings {
    cells = stack.map(probe => probe.readings[row].moisture.text())
    file.add("{time_text(reading.at)},{cells.join(",")}\n")
  }

  file
}

// A readings file with a row for every hour. `cells` is given the hour.
pub fn hourly_file(headings: Str, last_hour: Int, cells: fn(Int) -> Text) -> Text {
  var file = "time,{headings}\n"
  for at in 0..=last_hour { file.add("{time_text(hour(at))},{cells(at)}\n") }
  file
}

// The cell at this hour, for a probe that starts at 20% and gains 5 points at each of `steps`.
pub fn stepped(at: Int, steps: [Int]) -> Int { 20 + 5 * steps.count(step => step <= at) }

// The cell at this hour, if the vines drink each day's points evenly in `daylight`.
pub fn after_drinking(start: F64, uses: [F64], at: Int, daylight: (Int, Int) = (8, 18)) -> Text {
  (dawn, dusk) = daylight
  var moisture = start
  for day, points in uses {
    moisture -= points * F64((at - 24 * day).clamp(dawn, dusk) - dawn) / F64(dusk - dawn)
  }

  moisture.to_fixed(2)
}

// A watering that runs for an hour.
pub fn watering_at(start: Int) -> Watering {
  Watering { kind: :watering, start: hour(start), end: hour(start + 1) }
}

// A rise that peaks after an hour.
pub fn rise_at(depth: Depth, start: Int) -> Rise {
  at = hour(start)
  Rise { depth, before: at - 10m, arrival: Reading { at, moisture: 21 }, peak: at + 1h, gain: 5 }
}
