// Reads the full level from where overnight drainage stops.
import ./levels { Level }
import ./probes { Moisture, Reading }
import ./spells { Night, Spell, least_draining_fall, most_still_fall }
import ./stats { mean }

// Water that seeps in from above can cancel out this many nights' drainage.
const longest_lull = 3

// How many standard errors to allow on one night's fall, and on the mean fall of a spell's nights.
const night_errors = 4.0
const mean_errors = 2.0

pub fn find(spells: [Spell]) -> Level? {
  claim if result is some(level) {
    any spell in spells { drains_to(spell.nights, level.moisture) }
  }

  claim if any spell in spells { drains_plainly(spell.nights) } { result is not none }

  evidence = spells.filter_map(spell => drainage_stop(spell.nights))

  // A light watering settles below the full level, so the wetter stops count for more.
  wetness = evidence.map(stop => stop.moisture).sorted()
  Level { moisture: try wetness.get(wetness.size * 3 / 4), evidence }
}

// The soil drained on the first night and was still on a later one, with none missing between them.
// The level is no drier than the still night, and no wetter than the end of the night before it.
pub spec fn drains_to(nights: [Night], level: Moisture) -> Bool {
  any later in 1..nights.size {
    still = nights[later]
    nights[0].fall >= 0.35
      and -0.35 < still.fall <= 0.15
      and still.number == nights[0].number + later
      and still.mean.moisture <= level
      and (level == still.mean.moisture or level <= nights[later - 1].last)
  }
}

// A quiet probe missed no night, and saw the soil drain and then stop, with no more drainage in the
// three nights after the first still one.
pub spec fn drains_plainly(nights: [Night]) -> Bool {
  nights.size > 0
    and 0.35 <= nights[0].fall <= 100
    and nights[0].fall > nights[0].doubt
    and (any first, still in nights {
      -0.35 < still.fall <= 0.15
        and (every earlier in nights[..first] { not (-0.35 < earlier.fall <= 0.15) })
        and every later in nights[first + 1..].first_items(3) { later.fall <= 0.15 }
    })
    and every index, night in nights {
      is_quiet(night) and night.number == nights[0].number + index
    }
}

spec fn is_quiet(night: Night) -> Bool { 0.0 <= night.error <= 0.02 }

// Drainage stopped at some time in the day before the first still night, while the vines were
// drinking too. So this adds back half of a day's uptake, going by the day after.
fn drainage_stop(nights: [Night]) -> Reading? {
  claim if result is some(stop) { drains_to(nights, stop.moisture) }
  claim if drains_plainly(nights) { result is not none }

  first = try nights.first()
  if not first.is_draining() { return none }
  index = try nights.find_where(night => night.is_still())
  still = nights[index]

  // If a night is missing, drainage may have stopped long before, and much higher.
  if still.number - first.number != index { return none }
  if not is_clear_stop(first, nights[index..]) { return none }
  if nights[index + 1..].first_items(longest_lull).any(night => has_resumed(night)) { return none }
  settled = still.mean.moisture
  next = nights.first_where(night => night.number == still.number + 1) else return still.mean
  uptake = min(settled - next.mean.moisture, nights[index - 1].last - settled)
  if uptake <= 0 { return still.mean }
  Reading { at: still.mean.at - 12h, moisture: settled + uptake.div(2, :down) }
}

// Drainage only paused if a night soon afterward is clearly not still.
fn has_resumed(night: Night) -> Bool {
  claim if result { night.fall > 0.15 }

  night.fall > most_still_fall and F64(night.fall - most_still_fall) > night_errors * night.error
}

// Noise can make a still night seem to drain, or a draining one seem still. `rest` is the night
// that seems still and those after it. Either that night alone or their mean has to rule out
// drainage, and the first night has to stand clear of it.
fn is_clear_stop(first: Night, rest: [Night]) -> Bool {
  claim if rest.size > 0
      and is_quiet(first)
      and is_quiet(rest[0])
      and 0.35 <= first.fall <= 100
      and -0.35 < rest[0].fall <= 0.15 {
    result
  }

  at_most = F64(rest[0].fall) + night_errors * rest[0].error
  mean_fall = mean(rest, night => F64(night.fall))
  mean_error = mean(rest, night => night.error) / F64(rest.size).sqrt()
  draining = F64(least_draining_fall)

  // With `min` here, the claim would need a proof that the means are never NaN.
  has_stopped = at_most < draining or mean_fall + mean_errors * mean_error < draining
  seepage = max(if mean_fall < at_most { mean_fall } else { at_most }, 0.0)
  has_stopped and F64(first.fall) - seepage > night_errors * first.error
}
