import random
import ./helpers { hour, percent, probe_through }

// Soil that dries for four days. Its probe has noise of 0.02 for two of them, and then of 0.2.
fn going_bad(seed: Int) -> Probe {
  var rng = random.new(seed), probe = probe_through([(0, 30.0), (96, 22.0)])
  for edit reading in probe.readings {
    deviation = if reading.at <= hour(48) { 0.02 } else { 0.2 }
    reading.moisture = percent(F64(reading.moisture) + deviation * rng.normal())
  }

  probe
}

test "noise is measured where it happens, and glitches and rises hardly count" {
  var probe = going_bad(each(0..10))
  probe.readings[100].moisture = 60
  for edit reading in probe.readings[200..] { reading.moisture += 10 }
  expect 0.015 <= Noise(probe).around(hour(24)) <= 0.025
  expect 0.15 <= Noise(probe).around(hour(73)) <= 0.25
}

test "a logger's rounding is noise, even where its readings stand still" {
  var probe = probe_through([(0, 30.0), (96, 30.0)])
  expect Noise(probe).around(hour(72)) == 0.0
  probe.readings[0].moisture = 30.1
  expect Noise(probe).around(hour(72)).to_fixed(3) == "0.029"
}
