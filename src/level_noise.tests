import random
import ./helpers { hour, percent, probe_through }
import ./probes { Moisture }

// Soil that dries for four days. Its probe has noise of 0.02 for two of them, and then of 0.2.
fn going_bad(seed: Int) -> Probe {
  var rng = random.new(seed), probe = probe_through([(0, 30.0), (96, 22.0)])
  for edit reading in probe.readings {
    deviation = if reading.at <= hour(48) { 0.02 } else { 0.2 }
    reading.moisture = percent(F64(reading.moisture) + deviation * rng.normal())
  }

  probe
}

test "noise is measured where it happens, and glitches and rises hardly count" {
  var probe = going_bad(each(0..10))
  probe.readings[100].moisture = 60
  for edit reading in probe.readings[200..] { reading.moisture += 10 }
  expect 0.015 <= LevelNoise(probe).around(hour(24)) <= 0.025
  expect 0.15 <= LevelNoise(probe).around(hour(73)) <= 0.25
}

test "a logger's rounding is noise, even where its readings stand still" {
  var probe = probe_through([(0, 30.0), (96, 30.0)])
  expect LevelNoise(probe).around(hour(72)) == 0.0
  probe.readings[0].moisture = 30.1
  expect LevelNoise(probe).around(hour(72)).to_fixed(3) == "0.029"
}

type Position = Int where 0 <= it <= 480
type Strays = List<(Position, Moisture)> where it.size <= 20

test "1 reading in 24 may be anything, and the rounding is still known" (strays: Strays) {
  step = each(0.1, 0.25, 0.5, 1.0)
  var probe = probe_through([(0, 30.0), (480, 30.0 - 24.0 * step)], per_hour: 1)
  for edit reading in probe.readings {
    reading.moisture = percent((F64(reading.moisture) / step).round() * step)
  }

  rounding = LevelNoise(probe).rounding
  for (index, moisture) in strays { probe.readings[index].moisture = moisture }
  expect LevelNoise(probe).rounding == rounding
}

test "a clean probe that's mostly still isn't taken to round to its jumps" {
  jump = each(0.8, 3.0)
  corners = [(0, 30.0), (99, 30.0), (100, 30.0 + jump), (200, 30.0 + jump), (207, 29.3 + jump)]
  probe = probe_through(corners + [(500, 29.3 + jump)], per_hour: 1)
  expect LevelNoise(probe).around(hour(300)).to_fixed(3) == "0.029"
}
