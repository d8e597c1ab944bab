// Reads a probe's levels from its drying spells.
import ./probes { Moisture, Points, Reading }
import ./spells { Day, Night, Spell }

// Uptake that's slower than this, in points a day, is too faint to see it slow down.
const least_pace: Points = 0.2

// A slowdown this close to the full level is the weather's doing.
pub const narrowest_range: Points = 2

const slow_days_needed = 3

// Up to this many days before a slowdown are averaged, to see it through the noise.
const longest_lead_up = 14

// Soil that gets this much wetter has been refilled, even if that made no rise.
const least_refill: Points = 0.5

// Measured days that are further apart than this have more than two missing between them.
const longest_hole = 84h

// Water that seeps in from above can cancel out this many nights' drainage.
const longest_lull = 3

// The evidence is each place where the record revealed the level.
pub data Level { moisture: Moisture, evidence: List<Reading> }

pub data Levels { full: Level?, thirsty: Level? }

pub fn estimate(spells: [Spell], has_roots: Bool) -> Levels {
  claim if result.full is some(level) {
    any spell in spells { drains_to(spell.nights, level.moisture) }
  }

  claim if any spell in spells { drains_plainly(spell.nights) } { result.full is not none }

  claim if result.thirsty is some(level) {
    has_roots and any spell in spells { slows_at(spell.days, level.moisture) }
  }

  claim if result.full is some(upper) and result.thirsty is some(lower) {
    upper.moisture - lower.moisture >= 2
  }

  full = full_level(spells)
  thirsty = if has_roots { thirsty_level(spells) } else { none }
  if full is some(upper) and thirsty is some(lower) {
    if upper.moisture - lower.moisture < narrowest_range { return Levels { full, thirsty: none } }
  }

  Levels { full, thirsty }
}

fn full_level(spells: [Spell]) -> Level? {
  claim if result is some(level) {
    any spell in spells { drains_to(spell.nights, level.moisture) }
  }

  claim if any spell in spells { drains_plainly(spell.nights) } { result is not none }

  evidence = spells.filter_map(spell => drainage_stop(spell.nights))

  // A light watering settles below the full level, so the wetter stops count for more.
  wetness = evidence.map(stop => stop.moisture).sorted()
  Level { moisture: try wetness.get(wetness.size * 3 / 4), evidence }
}

// The soil drained on the first night and was still on a later one, with none missing between them.
// The level is no drier than the still night, and no wetter than the end of the night before it.
pub spec fn drains_to(nights: [Night], level: Moisture) -> Bool {
  any later in 1..nights.size {
    still = nights[later]
    nights[0].fall >= 0.35
      and -0.35 < still.fall <= 0.15
      and still.number == nights[0].number + later
      and still.mean.moisture <= level
      and (level == still.mean.moisture or level <= nights[later - 1].last)
  }
}

// A quiet probe missed no night, and saw the soil drain and then stop, with no more drainage in the
// three nights after the first still one.
spec fn drains_plainly(nights: [Night]) -> Bool {
  nights.size > 0
    and 0.35 <= nights[0].fall <= 100
    and nights[0].fall > nights[0].doubt
    and (any first, still in nights {
      -0.35 < still.fall <= 0.15
        and (every earlier in nights[..first] { not (-0.35 < earlier.fall <= 0.15) })
        and every later in nights[first + 1..].first_items(3) { later.fall <= 0.15 }
    })
    and every index, night in nights {
      is_quiet(night) and night.number == nights[0].number + index
    }
}

spec fn is_quiet(night: Night) -> Bool { 0.0 <= night.error <= 0.02 }

// Drainage stopped at some time in the day before the first still night, while the vines were
// drinking too. So this adds back half of a day's uptake, going by the day after.
fn drainage_stop(nights: [Night]) -> Reading? {
  claim if result is some(stop) { drains_to(nights, stop.moisture) }
  claim if drains_plainly(nights) { result is not none }

  first = try nights.first()
  if not first.is_draining() { return none }
  index = try nights.find_where(night => night.is_still())
  still = nights[index]

  // If a night is missing, drainage may have stopped long before, and much higher.
  if still.number - first.number != index { return none }
  if not is_clear_stop(first, nights[index..]) { return none }
  if nights[index + 1..].first_items(longest_lull).any(night => has_resumed(night)) { return none }
  settled = still.mean.moisture
  next = nights.first_where(night => night.number == still.number + 1) else return still.mean
  uptake = min(settled - next.mean.moisture, nights[index - 1].last - settled)
  if uptake <= 0 { return still.mean }
  Reading { at: still.mean.at - 12h, moisture: settled + uptake.div(2, :down) }
}

// Drainage only paused if a night soon afterward is clearly not still.
fn has_resumed(night: Night) -> Bool {
  claim if result { night.fall > 0.15 }

  night.fall > 0.15 and F64(night.fall - 0.15) > 4.0 * night.error
}

// Noise can make a still night seem to drain, or a draining one seem still. `rest` is the night
// that seems still and those after it. Either that night alone or their mean has to rule out
// drainage, and the first night has to stand clear of it.
fn is_clear_stop(first: Night, rest: [Night]) -> Bool {
  claim if rest.size > 0
      and is_quiet(first)
      and is_quiet(rest[0])
      and 0.35 <= first.fall <= 100
      and -0.35 < rest[0].fall <= 0.15 {
    result
  }

  at_most = F64(rest[0].fall) + 4.0 * rest[0].error
  mean_fall = mean(rest, night => F64(night.fall))
  mean_error = mean(rest, night => night.error) / F64(rest.size).sqrt()

  // With `min` here, the claim would need a proof that the means are never NaN.
  has_stopped = at_most < 0.35 or mean_fall + 2.0 * mean_error < 0.35
  seepage = max(if mean_fall < at_most { mean_fall } else { at_most }, 0.0)
  has_stopped and F64(first.fall) - seepage > 4.0 * first.error
}

fn mean<T>(items: [T], value: fn(T) -> F64) -> F64 {
  items.sum(item => value(item)) / F64(items.size)
}

// Where uptake slowed, and its pace before that.
data Slowdown { reading: Reading, pace: Points }

fn thirsty_level(spells: [Spell]) -> Level? {
  claim if result is some(level) {
    any spell in spells { slows_at(spell.days, level.moisture) }
  }

  evidence = spells.flat_map(spell => sightings_in(spell.days, spells))
  wetness = evidence.map(reading => reading.moisture).sorted()
  Level { moisture: try wetness.get(wetness.size / 2), evidence }
}

// Water can come without a rise, slowly or in an outage, so a spell may dry out more than once. Its
// days are judged at each refill and each long hole, as if the record ended there.
fn sightings_in(days: [Day], spells: [Spell]) -> List<Reading> {
  claim every sighting in result { slows_at(days, sighting.moisture) }

  var found = List<Reading>(), first = 0, refilled = 0, driest: Moisture = 100
  for end in 1..=days.size {
    driest = min(driest, days[end - 1].end)
    is_refill = end < days.size and is_refilled(days[end], driest)
    is_break = is_refill or end == days.size or days[end].noon - days[end - 1].noon > longest_hole
    if not is_break { continue }

    // The days before the last refill can show the pace, but may have had hotter weather.
    sighting = sighting_in(days, first, end, spells)
      else sighting_in(days, max(first, refilled), end, spells)
    if sighting is some(thirst) {
      found.push(thirst)

      // Vines that are still thirsty can't slow down afresh.
      first = end + (days[end..].find_where(day => day.start > thirst.moisture) else return found)
    }

    if is_refill { (refilled, driest) = (end, 100) }
  }

  found
}

// Noise moves a night's mean by about a sixth of a day's error, so it can't pass for a refill.
fn is_refilled(day: Day, driest: Moisture) -> Bool {
  gain = max(day.start, day.end) - driest
  gain >= least_refill and F64(gain) > day.error
}

fn sighting_in(days: [Day], first: Size, end: Size, spells: [Spell]) -> Reading? {
  claim if result is some(sighting) { slows_at(days, sighting.moisture) }

  if first >= end { return none }
  slowdown = try slowdown_in(days[first..end])
  if slowdown.is_contradicted(spells) { none } else { slowdown.reading }
}

// The vines drank on one day, the soil then passed this level, and after that they drank at most
// 60% as much on three measured days in a row. Until those were over, the soil was never wetter
// than it had been before it slowed.
pub spec fn slows_at(days: [Day], level: Moisture) -> Bool {
  any turn in 1..days.size {
    any brisk in 0..turn {
      days[brisk].uptake >= 0.2
        and is_between(level, days[turn - 1].end, days[turn].start)
        and any end in turn..=days.size {
          has_three_slow_days(days[turn..end], days[brisk].uptake)
            and every day in days[turn..end] { max(day.start, day.end) <= days[turn - 1].start }
        }
    }
  }
}

spec fn is_between(level: Moisture, one: Moisture, other: Moisture) -> Bool {
  one <= level <= other or other <= level <= one
}

spec fn has_three_slow_days(days: [Day], pace: Points) -> Bool {
  any last in 2..days.size {
    every index in last - 2..=last { days[index].uptake * 10 <= pace * 6 }
  }
}

fn is_brisk(day: Day, pace: Points) -> Bool { day.uptake * 10 >= pace * 8 }
fn is_slow(day: Day, pace: Points) -> Bool { day.uptake * 10 <= pace * 6 }

// Noise in the seepage can make a brisk day look slower, which would put the level too high. So a
// day also counts if it keeps up with the best one when both get the benefit of the doubt.
fn may_be_brisk(day: Day, best: Day) -> Bool {
  claim if is_brisk(day, best.uptake) { result }

  is_brisk(day, best.uptake)
    or uptake_bounds([day], 2.0).most > 0.85 * uptake_bounds([best], 2.0).most
}

// Finds the end of the last brisk day, if a run of slow days came after it.
fn slowdown_in(days: [Day]) -> Slowdown? {
  claim if result is some(slowdown) { slows_at(days, slowdown.reading.moisture) }

  best = try pace_setter(days)
  pace = days[best].uptake
  last_brisk = try days.find_last_where(day => may_be_brisk(day, days[best]))
  prove best <= last_brisk
  brisk = days[last_brisk]

  // Water can come without a rise, slowly or in a long gap. Slow days after that show no thirst.
  rest = days[last_brisk + 1..]
  after = rest[..rest.find_where(day => max(day.start, day.end) > brisk.start) else rest.size]
  if not has_slow_run(after, pace) { return none }
  if not is_clear_slowdown(days[..last_brisk + 1], after) { return none }
  next = after[0]

  // With more than two days missing, there's no telling where in between it slowed.
  if next.noon - brisk.noon > longest_hole { return none }
  at = brisk.noon + (next.noon - brisk.noon) / 2
  Slowdown { reading: Reading { at, moisture: (brisk.end + next.start).div(2, :half_even) }, pace }
}

// The vines drank more in the lead-up than afterward, by more than noise could account for. The
// risk is that noise has hidden some drainage that was tailing off, and a knee speaks against that.
fn is_clear_slowdown(before: [Day], after: [Day]) -> Bool {
  for count in 1..=min(before.size, longest_lead_up) {
    // One night is too little to go by.
    if nights_slowed_too(before.last_items(max(count, 2)), after) { continue }
    lead_up = before.last_items(count)
    errors = if has_knee(lead_up, after) { 1.5 } else { 2.5 }
    if uptake_bounds(lead_up, errors).least > uptake_bounds(after, errors).most { return true }
  }

  false
}

// Thirst only shows by day. If a clear change in the nights accounts for most of the drop in the
// soil's daily loss, then water began to seep in, or stopped seeping away.
fn nights_slowed_too(lead_up: [Day], after: [Day]) -> Bool {
  (earlier, later) = (mean_fall_of(lead_up), mean_fall_of(after))
  change = earlier.points - later.points
  over_a_day = change * (24h).float_seconds() / spells.night_length.float_seconds()
  change > 2.0 * earlier.error.hypot(later.error)
    and over_a_day > (mean_loss(lead_up) - mean_loss(after)) / 2.0
}

// The mean fall in the nights before some days, and its standard error.
data MeanFall { points: F64, error: F64 }

fn mean_fall_of(days: [Day]) -> MeanFall {
  MeanFall {
    points: mean(days, day => F64(day.night_before.fall)),
    error: mean(days, day => day.night_before.error) / F64(days.size).sqrt(),
  }
}

// The soil's daily loss held up through the lead-up, and then dropped. Drainage drops fastest at
// first.
fn has_knee(lead_up: [Day], after: [Day]) -> Bool {
  half = lead_up.size / 2
  if half < 2 { return false }
  (early, late) = (mean_loss(lead_up.first_items(half)), mean_loss(lead_up.last_items(half)))
  knee = (late - mean_loss(after.first_items(half))) - (early - late)

  // A day's loss has about a fifth of its uptake's error. Weather alone makes small knees too.
  error = mean(lead_up, day => day.error) / 5.0 * (6.0 / F64(half)).sqrt()
  knee > max(3.0 * error, 0.2 * late)
}

// Returns the day with the highest uptake that a day within two of it matches or beats, so that one
// scorching day can't make the rest look slow.
fn pace_setter(days: [Day]) -> Size? {
  claim if result is some(index) { index < days.size and days[index].uptake >= least_pace }

  var best: Size? = none
  for index, day in days {
    if day.uptake < max(least_pace, day.doubt) { continue }
    nearby = days[max(index - 2, 0)..min(index + 3, days.size)]
    if nearby.count(other => other.uptake >= day.uptake) < 2 { continue }
    if best is some(rival) and days[rival].uptake >= day.uptake { continue }
    best = index
  }

  best
}

fn has_slow_run(days: [Day], pace: Points) -> Bool {
  claim result == has_three_slow_days(days, pace)

  var run = 0
  for done, day in days {
    invariant every index in done - run..done { days[index].uptake * 10 <= pace * 6 }
    invariant run == done or days[done - run - 1].uptake * 10 > pace * 6

    run = if is_slow(day, pace) { run + 1 } else { 0 }
    if run == slow_days_needed { return true }
  }

  false
}

// If the vines ever drank briskly from clearly drier soil, this was dull weather and not thirst.
fn Slowdown.is_contradicted(self, spells: [Spell]) -> Bool {
  spells.any(spell => {
    spell.days.any(day => day.start <= @reading.moisture - 1 and is_brisk(day, @pace))
  })
}

// What the vines may really have drunk, in points a day.
data Bounds { least: F64, most: F64 }

// Allows this many standard errors either way of the days' mean uptake.
fn uptake_bounds(days: [Day], errors: F64) -> Bounds {
  require not days.is_empty()

  uptake = mean(days, day => F64(day.uptake))

  // A day's error is that of two nights, and each further day adds only one more.
  margin = errors * mean(days, day => day.error) * (2.0 / F64(days.size + 1)).sqrt()

  // However unsure the seepage is, the vines drank no more than the soil lost.
  Bounds { least: uptake - margin, most: min(uptake + margin, mean_loss(days)) }
}

// The points that the soil lost in a day, to uptake and seepage together.
fn mean_loss(days: [Day]) -> F64 { mean(days, day => F64(day.start - day.end)) }
