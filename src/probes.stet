// The probes and their readings.
part proofs/probes

// Percentage points of water by volume.
pub type Points = Decimal(2)
pub type Moisture = Points where 0 <= it <= 100

// Centimeters below the surface.
pub type Depth = u16 where it >= 1

pub fn is_below_roots(depth: Depth, roots: Depth) -> Bool { depth > roots }

// In hundredths of a point. No logger is taken to round more coarsely than this.
pub const coarsest_rounding = 100

pub data Reading { at: Moment, moisture: Moisture }

// The readings are as they were recorded, glitches and all. `Trace` has them without. They're in
// time order, and no two have the same time.
pub data Probe { depth: Depth, readings: List<Reading> }

pub spec fn is_chronological(readings: [Reading]) -> Bool {
  every later in 0..readings.size {
    every earlier in 0..later { readings[earlier].at < readings[later].at }
  }
}

pub spec fn spans(readings: [Reading], level: Moisture) -> Bool {
  (any low in readings { low.moisture <= level })
    and any high in readings { level <= high.moisture }
}

pub spec fn falls_by(readings: [Reading], amount: Points) -> Bool {
  any high in readings {
    any low in readings { high.at < low.at and high.moisture - low.moisture >= amount }
  }
}

// The probes go from the shallowest to the deepest, and no two have the same depth.
pub spec fn is_stack(probes: [Probe]) -> Bool {
  (every probe in probes { is_chronological(probe.readings) }) and every lower in 0..probes.size {
    every upper in 0..lower { probes[upper].depth < probes[lower].depth }
  }
}

// It's rounded to the nearest hundredth.
pub spec fn is_mean(moisture: Moisture, readings: [Reading]) -> Bool {
  excess = moisture.units * readings.size - readings.sum(reading => reading.moisture.units)
  0 - readings.size <= 2 * excess <= readings.size
}

// Returns the mean moisture, at the mean time.
pub fn average(readings: [Reading]) -> Reading {
  require not readings.is_empty()
  claim is_mean(result.moisture, readings)
  spec last = readings[readings.size - 1].at
  claim if every reading in readings { readings[0].at <= reading.at <= last } {
    readings[0].at <= result.at <= last
  }

  first = readings[0].at
  offset = readings.sum(reading => (reading.at - first).ms()) / readings.size
  total = Points.units(readings.sum(reading => reading.moisture.units))
  Reading { at: first + Duration.from_ms(offset), moisture: total.div(readings.size, :half_even) }
}
