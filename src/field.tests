// A simulated vineyard whose true levels and waterings are known. It shares no logic with the
// analysis: it's a column of buckets, each 10 cm deep, so a millimeter of water is one point.
import math { pi }
import random
import ./helpers { file_of, hour, percent }
import ./probes { Depth, Probe, Reading }
import ./waterings { Kind, Watering }

pub const roots: Depth = 80
const depths: List<Depth> = [10, 30, 50, 70, 100]
const steps_per_hour = 3
const days = 40

// The points that the vines take from each bucket on an average day.
const root_shares = [1.1, 0.98, 0.86, 0.74, 0.62, 0.5, 0.24, 0.2, 0.0, 0.0]

pub fn true_full(depth: Int) -> F64 { 27.0 + F64(depth) / 20.0 }
pub fn true_thirsty(depth: Int) -> F64 { true_full(depth) - 7.0 }

pub fn water(kind: Kind, day: Int, start: Int, hours: Int, amount: F64) -> Watering {
  Watering { kind, start: hour(24 * day + start), end: hour(24 * day + start + hours), amount }
}

// The first and the fourth overfill the root zone.
pub fn log() -> List<Watering> {
  [
    water(:watering, 1, 4, 8, 42.0),
    water(:rain, 12, 15, 1, 0.5),
    water(:watering, 21, 3, 8, 40.0),
    water(:watering, 28, 18, 14, 84.0),
    water(:rain, 36, 13, 5, 17.0),
  ]
}

// Nobody logged this one.
pub fn leak() -> Watering { water(:watering, 25, 10, 3, 7.0) }

// `noise` is the probes' standard error, in points. With a `vigor` of 0 the vines are dormant, and
// with a lower `permeability` the soil drains more slowly.
pub fn record(
  seed: Int,
  noise: F64 = 0.04,
  vigor: F64 = 1.0,
  permeability: F64 = 1.0,
  inflows: [Watering] = log() + [leak()],
) -> List<Probe> {
  var rng = random.new(seed), stack = depths.map(depth => Probe { depth, readings: [] })
  var buckets = List.filled_by(10, index => true_full(depth_of(index)) - 2.5 * root_shares[index])
  for day in 0..days {
    demand = vigor * (0.9 + 0.2 * rng.float())
    for step in 0..24 * steps_per_hour {
      at = hour(24 * day) + 1h * step / steps_per_hour
      advance(edit buckets, hourly_inflow(inflows, at), demand * hourly_sun(step), permeability)
      for edit probe in stack {
        moisture = percent(buckets[probe.depth / 10 - 1] + noise * rng.normal())
        probe.readings.push(Reading { at, moisture })
      }
    }
  }

  stack
}

fn depth_of(bucket: Int) -> Int { 10 * (bucket + 1) }

fn hourly_inflow(inflows: [Watering], at: Moment) -> F64 {
  inflow = inflows.first_where(one => one.start < at <= one.end) else return 0.0
  (inflow.amount else 0.0) * 3600.0 / (inflow.end - inflow.start).float_seconds()
}

// The sun is up from 06:00 to 20:00, and adds up to 1 over the day.
fn hourly_sun(step: Int) -> F64 {
  since_sunrise = F64(step) / F64(steps_per_hour) - 6.0
  max((pi * since_sunrise / 14.0).sin(), 0.0) * pi / 28.0
}

fn advance(edit buckets: List<F64>, inflow: F64, demand: F64, permeability: F64) {
  var flow = inflow
  for index, edit moisture in buckets {
    depth = depth_of(index)
    excess = max(moisture - true_full(depth), 0.0)
    drainage = permeability * (0.12 * excess + 0.1 * excess * excess)
    ease = (1.0 - (true_thirsty(depth) - moisture) / 3.0).clamp(0.0, 1.0)
    moisture += (flow - drainage - demand * root_shares[index] * ease) / F64(steps_per_hour)
    flow = drainage
  }
}

const example_readings: [u8] = embed "../example/readings.csv"
const example_log: [u8] = embed "../example/log.csv"

test "the files in example/ are this vineyard's, a month later" {
  month = 24h * 30
  var stack = record(0)
  for edit probe in stack {
    for edit reading in probe.readings { reading.at += month }
  }

  expect example_readings.utf8_lossy() == file_of(stack)
  expect waterings.parse(example_log.utf8_lossy())
    == log().map(entry => Watering { ..entry, start: entry.start + month, end: entry.end + month })
}
