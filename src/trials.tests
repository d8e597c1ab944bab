// Surveys many noisy records of soil whose truth is known, and counts the levels that come out.
// Noise can mimic anything once in a while, so these tests are about how often.
import random
import ./helpers { between, hour, percent }
import ./levels { Level, Levels }
import ./probes { Probe, Reading }
import ./survey { Survey }

// It starts at 40% at nightfall. The vines drink from 06:00 to 20:00, and drainage goes on all day.
// Each list has an entry for each 24 hours: the points drunk, and those that drain in the night.
data Soil { uptakes: List<F64>, drainage: List<F64> }

// `noise` is a standard deviation, and `step` is what the logger rounds to. Both are in points.
// `strays` is how many of the record's readings are off its steps.
data Logger { minutes: Int, noise: F64, step: F64 = 0.01, strays: Int = 0 }

fn record(soil: Soil, logger: Logger, seed: Int) -> Probe {
  var rng = random.new(seed), readings = List<Reading>(), at_dusk = 40.0
  for day, uptake in soil.uptakes {
    hourly_drainage = soil.drainage[day] / 7.0
    for minute in 0..24 * 60 by logger.minutes {
      hours = F64(minute) / 60.0
      moisture = at_dusk - hourly_drainage * hours - uptake * ((hours - 8.0) / 14.0).clamp(0.0, 1.0)
      logged = ((moisture + logger.noise * rng.normal()) / logger.step).round() * logger.step
      readings.push(Reading { at: hour(22 + 24 * day) + 1m * minute, moisture: percent(logged) })
    }

    at_dusk -= hourly_drainage * 24.0 + uptake
  }

  with_strays(Probe { depth: 50, readings }, logger.strays, logger.step, seed)
}

// Each stray is a reading by hand between two of the logger's, or a repeated time that's averaged.
fn with_strays(take probe: Probe, count: Int, step: F64, seed: Int) -> Probe {
  var rng = random.new(trials + seed)
  size = probe.readings.size
  for nth in reverse 0..count {
    index = nth * (size / count) + rng.below(size / count)
    Reading { at, moisture } = probe.readings[index]
    if rng.below(2) == 0 {
      by_hand = percent(F64(moisture) + between(edit rng, -0.3, 0.3))
      probe.readings.insert(index + 1, Reading { at: at + 1m, moisture: by_hand })
    } else {
      probe.readings[index].moisture = percent(F64(moisture) + step / 2.0)
    }
  }

  probe
}

const trials = 200

fn survey_many(soil: Soil, logger: Logger) -> List<Levels> {
  List.filled_by(trials, seed => Survey([record(soil, logger, seed)], [], 80, 1).layers[0].levels)
}

fn count_levels(found: [Levels]) -> Int {
  found.count(levels => levels.full is not none or levels.thirsty is not none)
}

fn days_of(count: Size, amount: F64) -> List<F64> { List.filled(count, amount) }

test "fewer than 1 in 100 records of steady uptake get a level" {
  set_time_limit(120s)
  soil = Soil { uptakes: days_of(21, each(0.15, 0.25, 0.4, 0.8)), drainage: days_of(21, 0.0) }
  logger = Logger { minutes: each(15, 30, 60), noise: each(0.03, 0.1, 0.2) }
  expect count_levels(survey_many(soil, logger)) * 100 < trials
}

test "fewer than 1 in 100 steady records get a level if the logger rounds away most noise" {
  set_time_limit(120s)
  soil = Soil { uptakes: days_of(21, each(0.25, 0.35)), drainage: days_of(21, 0.0) }
  logger = Logger { minutes: each(30, 60), noise: each(0.01, 0.03), step: 0.1 }
  expect count_levels(survey_many(soil, logger)) * 100 < trials
}

test "fewer than 1 in 100 steady records get a level if a few readings are off the logger's steps" {
  set_time_limit(120s)
  (step, uptake, noise) = each((0.25, 0.1, 0.02), (0.5, 0.2, 0.05), (1.0, 0.45, 0.05))
  soil = Soil { uptakes: days_of(21, uptake), drainage: days_of(21, 0.0) }
  logger = Logger { minutes: each(30, 60), noise, step, strays: each(0, 1, 5, 20) }
  expect count_levels(survey_many(soil, logger)) * 100 < trials
}

test "fewer than 1 in 100 records get a level if the soil drains at one pace and never stops" {
  set_time_limit(120s)
  soil = Soil { uptakes: days_of(14, 0.5), drainage: days_of(14, each(0.1, 0.3, 0.5)) }
  logger = Logger { minutes: each(30, 60), noise: each(0.1, 0.2) }
  expect count_levels(survey_many(soil, logger)) * 100 < trials
}

test "drainage that slows and never stops gets a full level in at most 3 in 100 noisy records" {
  set_time_limit(120s)
  soil = Soil { uptakes: days_of(10, 0.5), drainage: [2.0] + days_of(9, 0.4) }
  found = survey_many(soil, Logger { minutes: each(30, 60), noise: each(0.1, 0.2) })
  expect found.count(levels => levels.full is not none) * 100 <= 3 * trials
}

test "on a quiet probe, drainage that pauses is read as full in at most 1 in 100 records" {
  set_time_limit(120s)
  pause = days_of(each(1, 2, 3), each(-0.1, 0.0, 0.1))
  drainage = [1.0] + pause + days_of(3, each(0.3, 0.5, 0.9))
  soil = Soil { uptakes: days_of(drainage.size, each(0.0, 0.5)), drainage }
  (minutes, noise) = each((60, 0.01), (15, 0.02))
  found = survey_many(soil, Logger { minutes, noise })
  expect found.count(levels => levels.full is not none) * 100 <= trials
}

test "drainage that tails off is read as thirst in at most 1 in 100 noisy records" {
  set_time_limit(120s)
  drainage = List.filled_by(21, day => 0.3 * (0.75).powi(day))
  soil = Soil { uptakes: days_of(21, each(0.2, 0.4, 0.8)), drainage }
  found = survey_many(soil, Logger { minutes: each(30, 60), noise: each(0.1, 0.2) })
  expect found.count(levels => levels.thirsty is not none) * 100 <= trials
}

// Drainage that's below 0 is water that seeps in.
test "on a quiet probe, no change in seepage is read as thirst in more than 1 in 100 records" {
  set_time_limit(120s)
  (before, after) = each((0.0, -0.07), (0.0, -0.12), (0.0, -0.25), (0.1, -0.1), (0.25, 0.0))
  drainage = days_of(7, before) + days_of(each(4, 10), after)
  soil = Soil { uptakes: days_of(drainage.size, each(0.3, 0.8)), drainage }
  (minutes, noise) = each((60, 0.01), (15, 0.02))
  found = survey_many(soil, Logger { minutes, noise })
  expect found.count(levels => levels.thirsty is not none) * 100 <= trials
}

fn is_near(level: Level?, truth: F64, within: F64) -> Bool {
  level is some(known) and (F64(known.moisture) - truth).abs() <= within
}

fn slowing(brisk: F64, slow: F64) -> Soil {
  Soil { uptakes: days_of(7, brisk) + days_of(7, slow), drainage: days_of(14, 0.0) }
}

fn draining(fall: F64, uptake: F64 = 0.5) -> Soil {
  Soil { uptakes: days_of(7, uptake), drainage: [fall] + days_of(6, 0.0) }
}

fn percent_thirsty(soil: Soil, logger: Logger) -> Int {
  survey_many(soil, logger).count(levels => levels.thirsty is not none) * 100 / trials
}

fn percent_full(soil: Soil, logger: Logger) -> Int {
  survey_many(soil, logger).count(levels => levels.full is not none) * 100 / trials
}

// The rest of these tests hold the limits that README.md gives, at both ends of each.
test "a slowdown that's clear of the noise is found, within a day of where it happened" {
  set_time_limit(120s)
  (brisk, slow) = each((1.0, 0.2), (0.3, 0.1), (0.3, 0.15), (0.3, 0.0))
  (minutes, times_the_noise) = each((60, 7.0), (30, 5.0), (15, 4.0))
  soil = slowing(brisk, slow)
  found = survey_many(soil, Logger { minutes, noise: (brisk - slow) / times_the_noise })
  seen = found.filter(levels => levels.thirsty is not none)
  expect seen.size * 100 >= trials * 90
  misplaced = seen.count(levels => not is_near(levels.thirsty, 40.0 - 7.0 * brisk, 1.2 * brisk))
  expect misplaced * 100 <= trials
}

test "drainage that's clear of the noise is found" {
  set_time_limit(120s)
  fall = each(0.5, 1.0)
  (minutes, times_the_noise) = each((60, 13.0), (60, 12.0), (30, 7.0), (15, 5.0))
  found = survey_many(draining(fall), Logger { minutes, noise: fall / times_the_noise })
  drained_to = 40.0 - fall * 24.0 / 7.0
  expect found.count(levels => is_near(levels.full, drained_to, 1.0)) * 100 >= trials * 90
}

test "drainage that takes a night or two to get going is found, if it clearly speeds up" {
  set_time_limit(120s)
  at_first = each(0.0, 0.1, 0.3, 0.6)
  drainage = days_of(each(1, 2), at_first) + [1.0] + days_of(6, 0.0)
  soil = Soil { uptakes: days_of(drainage.size, 0.5), drainage }
  (minutes, times_the_noise) = each((60, 13.0), (30, 7.0), (15, 5.0))
  expect percent_full(soil, Logger { minutes, noise: (1.0 - at_first) / times_the_noise }) >= 90
}

test "a large slowdown is found on the noisiest probe that's allowed" {
  set_time_limit(120s)
  (minutes, drop) = each((60, 1.4), (30, 1.0), (15, 0.8))
  slow = each(0.0, drop)
  expect percent_thirsty(slowing(slow + drop, slow), Logger { minutes, noise: 0.2 }) >= 90
}

test "heavy drainage is found on the noisiest probe that's allowed" {
  set_time_limit(120s)
  (minutes, noise, least_fall) = each((60, 0.15, 1.8), (30, 0.2, 1.4), (15, 0.2, 1.0))
  (fall, uptake) = (each(least_fall, 2.0, 4.0), each(0.0, 1.5))
  found = survey_many(draining(fall, uptake), Logger { minutes, noise })
  seen = found.filter(levels => levels.full is not none)
  expect seen.size * 100 >= trials * 90

  // Noise can hide the first still night, and by the next the vines have drunk some more.
  drained_to = 40.0 - fall * 24.0 / 7.0
  close = seen.count(levels => is_near(levels.full, drained_to, 0.3 + 2.0 * uptake))
  expect close * 100 >= seen.size * 90
}

test "a logger that rounds to 0.1 hides no more than noise of 0.03 does" {
  set_time_limit(120s)
  logger = Logger { minutes: each(15, 30, 60), noise: 0.01, step: 0.1 }
  expect percent_thirsty(slowing(0.37, 0.09), logger) >= 90
  expect percent_full(draining(0.5), logger) >= 90
}

// A stray makes its night more uneven, so a fall that's right at README.md's limit can be hidden.
test "a few readings off the logger's steps hide no real level" {
  set_time_limit(120s)
  (step, slowdown, fall) = each((0.1, slowing(0.37, 0.09), 0.5), (0.5, slowing(1.6, 0.2), 3.0))
  logger = Logger { minutes: each(15, 60), noise: 0.01, step, strays: 5 }
  expect percent_thirsty(slowdown, logger) >= 90
  expect percent_full(draining(fall), logger) >= 90
}

test "hourly noise of 0.2 hides a quarter of small slowdowns, and most light drainage" {
  logger = Logger { minutes: 60, noise: 0.2 }
  expect 70 <= percent_thirsty(slowing(1.0, 0.2), logger) <= 80
  expect 15 <= percent_full(draining(1.0), logger) <= 25
}

// Still soil is the worst case, and it's what a probe below the roots mostly sees.
fn still_for(days: Size) -> Soil {
  Soil { uptakes: days_of(days, 0.0), drainage: days_of(days, 0.0) }
}

// `probe` makes a record from a seed.
fn count_with_rises(probe: fn(Int) -> Probe, min_rise: F64 = 1.0) -> Int {
  counts = List.filled_by(
    trials,
    seed => Survey([probe(seed)], [], 40, percent(min_rise)).unexplained.size,
  )
  counts.count(count => count > 0)
}

test "noise of a fifth of --min-rise makes a rise in at most 1 in 100 records" {
  set_time_limit(120s)
  min_rise = each(0.5, 1.0, 2.0)
  logger = Logger { minutes: each(15, 30, 60), noise: min_rise / 5.0 }
  expect count_with_rises(seed => record(still_for(21), logger, seed), min_rise) * 100 <= trials
}

test "steady noise of up to 1 point makes a rise in at most 1 in 100 records" {
  set_time_limit(120s)
  logger = Logger { minutes: each(10, 30, 60, 90), noise: each(0.22, 0.29, 0.5, 1.0) }
  expect count_with_rises(seed => record(still_for(21), logger, seed)) * 100 <= trials
}

test "steady noise on a logger that rounds makes a rise in at most 1 in 100 records" {
  set_time_limit(120s)
  (noise, step) = each((0.2, 0.25), (0.3, 0.1), (0.3, 0.5), (0.6, 0.1), (0.6, 0.5), (0.6, 1.0))
  logger = Logger { minutes: each(15, 60), noise, step }
  expect count_with_rises(seed => record(still_for(21), logger, seed)) * 100 <= trials
}

test "one noisy week, whichever it is, makes a rise in at most 1 in 100 records" {
  set_time_limit(120s)
  first = 24 * each(0, 3, 10, 14)
  count = count_with_rises(seed => {
    var probe = record(still_for(21), Logger { minutes: 60, noise: 0.02 }, seed)
    noisy = record(still_for(21), Logger { minutes: 60, noise: 0.6 }, seed)
    for index in first..first + 24 * 7 { probe.readings[index] = noisy.readings[index] }
    probe
  })

  expect count * 100 <= trials
}

// Such a probe flips a step down and later a step up, which can be over five times its noise.
test "a logger whose rounding dwarfs its noise needs a --min-rise of over two steps" {
  set_time_limit(120s)
  (noise, step) = each((0.15, 0.5), (0.3, 1.0))
  logger = Logger { minutes: each(15, 60), noise, step }
  expect count_with_rises(seed => record(still_for(21), logger, seed)) * 100 > trials
  expect count_with_rises(seed => record(still_for(21), logger, seed), 2.1 * step) * 100 <= trials
}

// Each of its readings has a gap on both sides, so none is smoothed.
test "a logger that reads every 2 hours needs a --min-rise of seven times its noise" {
  logger = Logger { minutes: 120, noise: each(0.2, 0.5, 1.0) }
  expect 1 < count_with_rises(seed => record(still_for(21), logger, seed)) * 100 / trials <= 6
  expect count_with_rises(seed => record(still_for(21), logger, seed), 7.0 * logger.noise) == 0
}

test "a sudden, lasting gain of twice a probe's least rise is always found, when it came" {
  set_time_limit(120s)
  logger = Logger { minutes: each(15, 60, 120), noise: each(0.1, 0.25, 0.5, 1.0) }
  for seed in 0..50 {
    var probe = record(still_for(21), logger, seed)
    least_rise = Survey([probe], [], 40, 1).layers[0].least_rise
    first = probe.readings.size * (seed + 1) / 52
    for edit reading in probe.readings[first..] { reading.moisture += least_rise * 2 }
    (before, after) = (probe.readings[first - 1].at, probe.readings[first].at)
    found = Survey([probe], [], 40, 1).unexplained
    expect found.any(rise => rise.before <= after and before <= rise.peak)
  }
}

// With no false rises to cut them short, such a probe has long drying spells.
test "noise of up to 1 point gives fewer than 1 in 100 records of steady uptake a level" {
  set_time_limit(120s)
  soil = Soil { uptakes: days_of(21, each(0.0, 0.4, 1.2)), drainage: days_of(21, 0.0) }
  logger = Logger { minutes: each(15, 60), noise: each(0.3, 0.5, 1.0) }
  expect count_levels(survey_many(soil, logger)) * 100 < trials
}
