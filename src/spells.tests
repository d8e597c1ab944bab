import ./helpers { as_trace, hour, probe_through, watering_at, with_gap }
import ./probes { Probe }

fn falls(probe: Probe, log: [Watering] = []) -> Text {
  trace = as_trace(probe)
  found = between(rises.find(trace, 1), trace, LevelNoise(probe), log)
  "{found.map(spell => spell.nights.map(night => night.fall))}"
}

test "a night's fall leaves out what happens by day" {
  probe = probe_through([(12, 33.0), (22, 31.0), (29, 30.3), (46, 28.0), (53, 28.0)])
  expect falls(probe) == "[[0.70, 0.00]]"
}

test "a rise starts a new spell, and the rest of its night is scaled up" {
  probe = probe_through([(0, 20.0), (24, 20.0), (25, 30.0), (29, 28.0)])
  expect falls(probe) == "[[0.00], [3.50]]"
}

test "a night with a gap or a watering in it isn't measured" {
  probe = probe_through([(20, 30.0), (30, 29.0)])
  expect falls(with_gap(probe, 24, 26)) == "[[]]"
  expect falls(probe, [watering_at(25)]) == "[[]]"
}

test "a day with a watering in it isn't measured, even if no rise came of it" {
  probe = probe_through([(20, 30.0), (80, 29.0)])
  days = between([], as_trace(probe), LevelNoise(probe), [watering_at(36)])[0].days
  expect days.size == 1 and days[0].noon > hour(48)
}

test "uptake leaves out steady seepage, and one odd night doesn't skew the days beside it" {
  var corners = List<(Int, F64)>()
  for night in 0..7 {
    (level, half_fall) = (30.0 - F64(night), if night == 3 { 0.14 } else { 0.07 })
    corners.extend([(24 * night + 22, level + half_fall), (24 * night + 29, level - half_fall)])
  }

  probe = probe_through(corners)
  days = between([], as_trace(probe), LevelNoise(probe), [])[0].days
  expect days.map(day => day.uptake) == List.filled(6, Points.units(52))
}

// Least squares in whole numbers, as a fall in hundredths of a point over 420 minutes.
fn exact_fall(samples: [(Int, Int)]) -> F64 {
  (count, xs, ys) = (samples.size, samples.sum(((x, _)) => x), samples.sum(((_, y)) => y))
  covariance = count * samples.sum(((x, y)) => x * y) - xs * ys
  F64(-420 * covariance) / F64(count * samples.sum(((x, _)) => x * x) - xs * xs)
}

type Minutes = Int where 1 <= it <= 90
type Steps = List<(Minutes, Moisture)> where it.size >= 3

// The proofs stop at this fit.
test "on any readings, a night's fall is the exact one, rounded" (steps: Steps) {
  var readings = List<Reading>(), samples = List<(Int, Int)>(), minute = 0
  for (minutes, moisture) in steps {
    minute += minutes
    readings.push(Reading { at: hour(22) + 1m * minute, moisture })
    samples.push((minute, moisture.units))
  }

  // Beyond rounding, the fit is centered on a mean time that's cut to the millisecond.
  expect (F64(fit_line(readings).fall.units) - exact_fall(samples)).abs() <= 0.51
}
