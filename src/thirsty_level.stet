// Reads the thirsty level from where daytime uptake slows.
import ./levels { Level }
import ./probes { Moisture, Points, Reading }
import ./spells { Day, Spell }
import ./stats { mean }

// Uptake that's slower than this, in points a day, is too faint to see it slow down.
const least_pace: Points = 0.2

const slow_days_needed = 3

// Up to this many days before a slowdown are averaged, to see it through the noise.
const longest_lead_up = 14

// Soil that gets this much wetter has been refilled, even if that made no rise.
const least_refill: Points = 0.5

// Measured days that are further apart than this have more than two missing between them.
const longest_hole = 84h

// How many standard errors to allow on a day's uptake, when it may have been brisk.
const brisk_errors = 2.0

// How many to allow on the mean uptake on each side of a slowdown, without a knee and with one.
const slowdown_errors = 2.5
const slowdown_errors_with_knee = 1.5

// How many it takes to see a knee in the daily loss, and a change in the nights' fall.
const knee_errors = 3.0
const night_change_errors = 2.0

// Where uptake slowed, and its pace before that.
data Slowdown { reading: Reading, pace: Points }

pub fn find(spells: [Spell]) -> Level? {
  claim if result is some(level) {
    any spell in spells { slows_at(spell.days, level.moisture) }
  }

  evidence = spells.flat_map(spell => slowdowns_in(spell.days, spells))
  wetness = evidence.map(reading => reading.moisture).sorted()
  Level { moisture: try wetness.get(wetness.size / 2), evidence }
}

// Water can come without a rise, slowly or in an outage, so a spell may dry out more than once. Its
// days are judged at each break, as if the record ended there.
fn slowdowns_in(days: [Day], spells: [Spell]) -> List<Reading> {
  claim every slowed in result { slows_at(days, slowed.moisture) }

  // The days before `first` are used up.
  var found = List<Reading>(), first = 0
  for cut in breaks_in(days) {
    // The days before the last refill can show the pace, but may have had hotter weather.
    slowed = trusted_slowdown(days, first, cut.end, spells)
      else trusted_slowdown(days, max(first, cut.last_refill), cut.end, spells)
      else continue
    found.push(slowed)

    // Vines that are still thirsty can't slow down afresh.
    still_thirsty = days[cut.end..].find_where(day => day.start > slowed.moisture) else break
    first = cut.end + still_thirsty
  }

  found
}

// Positions in a spell's days. The break comes just before `end`. `last_refill` is the day of the
// refill before that, or else the first day.
data Break { last_refill: Size, end: Size }

// There's a break at each refill and each long hole, and after the last day.
fn breaks_in(days: [Day]) -> List<Break> {
  var driest = (days.first() else return []).end
  var found = List<Break>(), last_refill = 0
  for index in 1..days.size {
    day = days[index]
    is_refill = is_refilled(day, driest)
    if is_refill or day.noon - days[index - 1].noon > longest_hole {
      found.push(Break { last_refill, end: index })
    }

    if is_refill { last_refill = index }
    driest = if is_refill { day.end } else { min(driest, day.end) }
  }

  found.push(Break { last_refill, end: days.size })
  found
}

// Noise moves a night's mean by about a sixth of a day's error, so it can't pass for a refill.
fn is_refilled(day: Day, driest: Moisture) -> Bool {
  gain = max(day.start, day.end) - driest
  gain >= least_refill and F64(gain) > day.error
}

// Returns where uptake slowed in days[first..end], unless the rest of the record contradicts that.
fn trusted_slowdown(days: [Day], first: Size, end: Size, spells: [Spell]) -> Reading? {
  claim if result is some(slowed) { slows_at(days, slowed.moisture) }

  if first >= end { return none }
  slowdown = try slowdown_in(days[first..end])
  if slowdown.is_contradicted(spells) { none } else { slowdown.reading }
}

// The vines drank on one day, the soil then passed this level, and after that they drank at most
// 60% as much on three measured days in a row. Until those were over, the soil was never wetter
// than it had been before it slowed.
pub spec fn slows_at(days: [Day], level: Moisture) -> Bool {
  any turn in 1..days.size {
    any brisk in 0..turn {
      days[brisk].uptake >= 0.2
        and is_between(level, days[turn - 1].end, days[turn].start)
        and any end in turn..=days.size {
          has_three_slow_days(days[turn..end], days[brisk].uptake)
            and every day in days[turn..end] { max(day.start, day.end) <= days[turn - 1].start }
        }
    }
  }
}

spec fn is_between(level: Moisture, one: Moisture, other: Moisture) -> Bool {
  one <= level <= other or other <= level <= one
}

spec fn has_three_slow_days(days: [Day], pace: Points) -> Bool {
  any last in 2..days.size {
    every index in last - 2..=last { days[index].uptake * 10 <= pace * 6 }
  }
}

fn is_brisk(day: Day, pace: Points) -> Bool { day.uptake * 10 >= pace * 8 }
fn is_slow(day: Day, pace: Points) -> Bool { day.uptake * 10 <= pace * 6 }

// Noise in the seepage can make a brisk day look slower, which would put the level too high. So a
// day also counts if it keeps up with the best one when both get the benefit of the doubt.
fn may_be_brisk(day: Day, best: Day) -> Bool {
  claim if is_brisk(day, best.uptake) { result }

  is_brisk(day, best.uptake)
    or uptake_bounds([day], brisk_errors).most > 0.85 * uptake_bounds([best], brisk_errors).most
}

// Finds the end of the last brisk day, if a run of slow days came after it.
fn slowdown_in(days: [Day]) -> Slowdown? {
  claim if result is some(slowdown) { slows_at(days, slowdown.reading.moisture) }

  best = try pace_setter(days)
  pace = days[best].uptake
  last_brisk = try days.find_last_where(day => may_be_brisk(day, days[best]))
  prove best <= last_brisk
  brisk = days[last_brisk]

  // Water can come without a rise, slowly or in a long gap. Slow days after that show no thirst.
  rest = days[last_brisk + 1..]
  after = rest[..rest.find_where(day => max(day.start, day.end) > brisk.start) else rest.size]
  if not has_slow_run(after, pace) { return none }
  if not is_clear_slowdown(days[..last_brisk + 1], after) { return none }
  next = after[0]

  // With more than two days missing, there's no telling where in between it slowed.
  if next.noon - brisk.noon > longest_hole { return none }
  at = brisk.noon + (next.noon - brisk.noon) / 2
  Slowdown { reading: Reading { at, moisture: (brisk.end + next.start).div(2, :half_even) }, pace }
}

// The vines drank more in the lead-up than afterward, by more than noise could account for. The
// risk is that noise has hidden some drainage that was tailing off, and a knee speaks against that.
fn is_clear_slowdown(before: [Day], after: [Day]) -> Bool {
  for count in 1..=min(before.size, longest_lead_up) {
    // One night is too little to go by.
    if nights_slowed_too(before.last_items(max(count, 2)), after) { continue }
    lead_up = before.last_items(count)
    errors = if has_knee(lead_up, after) { slowdown_errors_with_knee } else { slowdown_errors }
    if uptake_bounds(lead_up, errors).least > uptake_bounds(after, errors).most { return true }
  }

  false
}

// Thirst only shows by day. If a clear change in the nights accounts for most of the drop in the
// soil's daily loss, then water began to seep in, or stopped seeping away.
fn nights_slowed_too(lead_up: [Day], after: [Day]) -> Bool {
  (earlier, later) = (mean_fall_of(lead_up), mean_fall_of(after))
  change = earlier.points - later.points
  over_a_day = change * (24h).float_seconds() / spells.night_length.float_seconds()
  change > night_change_errors * earlier.error.hypot(later.error)
    and over_a_day > (mean_loss(lead_up) - mean_loss(after)) / 2.0
}

// The mean fall in the nights before some days, and its standard error.
data MeanFall { points: F64, error: F64 }

fn mean_fall_of(days: [Day]) -> MeanFall {
  MeanFall {
    points: mean(days, day => F64(day.night_before.fall)),
    error: mean(days, day => day.night_before.error) / F64(days.size).sqrt(),
  }
}

// The soil's daily loss held up through the lead-up, and then dropped. Drainage drops fastest at
// first.
fn has_knee(lead_up: [Day], after: [Day]) -> Bool {
  half = lead_up.size / 2
  if half < 2 { return false }
  (early, late) = (mean_loss(lead_up.first_items(half)), mean_loss(lead_up.last_items(half)))
  knee = (late - mean_loss(after.first_items(half))) - (early - late)

  // A day's loss has about a fifth of its uptake's error. Weather alone makes small knees too.
  error = mean(lead_up, day => day.error) / 5.0 * (6.0 / F64(half)).sqrt()
  knee > max(knee_errors * error, 0.2 * late)
}

// Returns the day with the highest uptake that a day within two of it matches or beats, so that one
// scorching day can't make the rest look slow.
fn pace_setter(days: [Day]) -> Size? {
  claim if result is some(index) { index < days.size and days[index].uptake >= least_pace }

  var best: Size? = none
  for index, day in days {
    if day.uptake < max(least_pace, day.doubt) { continue }
    nearby = days[max(index - 2, 0)..min(index + 3, days.size)]
    if nearby.count(other => other.uptake >= day.uptake) < 2 { continue }
    if best is some(rival) and days[rival].uptake >= day.uptake { continue }
    best = index
  }

  best
}

fn has_slow_run(days: [Day], pace: Points) -> Bool {
  claim result == has_three_slow_days(days, pace)

  var run = 0
  for done, day in days {
    invariant every index in done - run..done { days[index].uptake * 10 <= pace * 6 }
    invariant run == done or days[done - run - 1].uptake * 10 > pace * 6

    run = if is_slow(day, pace) { run + 1 } else { 0 }
    if run == slow_days_needed { return true }
  }

  false
}

// If the vines ever drank briskly from clearly drier soil, this was dull weather and not thirst.
fn Slowdown.is_contradicted(self, spells: [Spell]) -> Bool {
  spells.any(spell => {
    spell.days.any(day => day.start <= @reading.moisture - 1 and is_brisk(day, @pace))
  })
}

// What the vines may really have drunk, in points a day.
data Bounds { least: F64, most: F64 }

// Allows this many standard errors either way of the days' mean uptake.
fn uptake_bounds(days: [Day], errors: F64) -> Bounds {
  require not days.is_empty()

  uptake = mean(days, day => F64(day.uptake))

  // A day's error is that of two nights, and each further day adds only one more.
  margin = errors * mean(days, day => day.error) * (2.0 / F64(days.size + 1)).sqrt()

  // However unsure the seepage is, the vines drank no more than the soil lost.
  Bounds { least: uptake - margin, most: min(uptake + margin, mean_loss(days)) }
}

// The points that the soil lost in a day, to uptake and seepage together.
fn mean_loss(days: [Day]) -> F64 { mean(days, day => F64(day.start - day.end)) }
