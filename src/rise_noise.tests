import random
import ./field
import ./helpers { hourly_probe, percent, probe_through, with_gap }

// Returns the mean of what's measured in 50 records.
fn mean_noise(record: fn(Int) -> Probe) -> F64 {
  List.filled_by(50, seed => in_noisiest_week(record(seed).readings)).sum() / 50.0
}

fn is_close(measured: F64, truth: F64) -> Bool { (measured - truth).abs() <= 0.1 * truth }

test "five times the noise is rounded up to a half, if it's more than --min-rise" {
  (noise, min_rise, least) = each(
    (0.0, 1.0, 1.0),
    (0.25, 1.25, 1.25),
    (0.22, 1.2, 1.2),
    (0.2001, 1.0, 1.5),
    (0.25, 1.2, 1.5),
    (0.35, 1.0, 2.0),
    (0.5, 1.0, 2.5),
    (0.03, 0.1, 0.5),
    (30.0, 100.0, 150.0),
  )
  expect F64(least_rise_above(noise, percent(min_rise))) == least
}

test "noise is measured through drying, daily steps and daily glitches" {
  (noise, hours) = (each(0.05, 0.15, 0.35, 1.0), each(72, 168))
  (hourly_fall, step, glitch) =
    each((0.0, 0.0, 0.0), (0.05, 0.0, 0.0), (0.0, 10.0, 0.0), (0.0, 0.0, 20.0))
  measured = mean_noise(seed => {
    var rng = random.new(seed)
    hourly_probe(hours, at => {
      soil = 25.0 - hourly_fall * F64(at) + step * noise * F64(at / 24)
      soil + noise * rng.normal() + if at % 24 == 7 { glitch } else { 0.0 }
    })
  })

  expect is_close(measured, noise)
}

test "noise is measured on a logger that only now and then flips to its next whole point" {
  chance = each(0.05, 0.1, 0.3, 0.5)
  measured = mean_noise(seed => {
    var rng = random.new(seed)
    hourly_probe(168, _ => if rng.float() < chance { 21.0 } else { 20.0 })
  })

  expect is_close(measured, (chance * (1.0 - chance)).sqrt())
}

test "the noisiest week counts, wherever it starts, and a shorter burst is spread over it" {
  (first, days) = (each(0, 85, 200, 336), each(2, 7))
  measured = mean_noise(seed => {
    var rng = random.new(seed)
    hourly_probe(
      504,
      at => 25.0 + rng.normal() * if first <= at < first + 24 * days { 0.6 } else { 0.01 },
    )
  })

  expect is_close(measured, 0.6 * (F64(days) / 7.0).sqrt())
}

test "the few readings beside a long gap aren't taken for a week" {
  days = each(6, 7, 30)
  measured = mean_noise(seed => {
    var rng = random.new(seed)
    with_gap(hourly_probe(24 * (days + 6), _ => 25.0 + 0.3 * rng.normal()), 72, 72 + 24 * days - 2)
  })

  expect 0.27 <= measured <= 0.36
}

test "clean steps aren't noise, however many there are, and however short the record" {
  (hours, apart, step) = (each(0, 1, 2, 3, 4, 9, 60), each(1, 2, 3, 24), each(-0.5, 0.01, 1.0))
  expect in_noisiest_week(hourly_probe(hours, at => 35.0 + step * F64(at / apart)).readings) == 0.0
}

test "a step up and back isn't noise, and nor is a lone glitch" {
  probe = hourly_probe(each(5, 48), at => if at == 2 { 30.0 } else { 20.0 })
  expect in_noisiest_week(probe.readings) == 0.0
  wetted = probe_through([(0, 20.0), (5, 20.0), (6, 30.0), (8, 30.0), (9, 20.0), (48, 20.0)])
  expect in_noisiest_week(wetted.readings) == 0.0
}

test "waterings that drain away aren't noise, even every 6 hours" {
  (apart, gain) = (each(6, 12, 24), each(2.0, 4.0))
  expect least_rise(hourly_probe(504, at => 20.0 + gain * (0.75).powi(at % apart)), 1) == 1
}

test "a simulated season's quiet probes keep --min-rise" {
  for probe in field.record(0, noise: each(0.0, 0.04, 0.08)) {
    expect least_rise(probe, 0.5) == 0.5
  }
}

test "the wildest readings get a least rise that none of them reaches" {
  expect least_rise(hourly_probe(48, at => if at % 2 == 0 { 0.01 } else { 100.0 }), 1) > 100
}
