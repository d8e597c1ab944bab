// Reads a probe's levels from its drying spells.
import ./probes { Moisture, Reading }
import ./spells { Night, Spell }

// The evidence is each place where the record revealed the level.
pub data Level { moisture: Moisture, evidence: List<Reading> }

pub fn full(spells: [Spell]) -> Level? {
  // There's no full level unless the soil drained on one night and was still on a later one.
  claim if result is not none {
    any spell in spells { drains_and_stops(spell.nights) }
  }

  evidence = spells.filter_map(spell => drainage_stop(spell.nights))

  // A light watering settles below the full level, so the wetter stops count for more.
  wetness = evidence.map(stop => stop.moisture).sorted()
  Level { moisture: try wetness.get(wetness.size * 3 / 4), evidence }
}

pub spec fn drains_and_stops(nights: [Night]) -> Bool {
  any later in 1..nights.size { nights[0].fall >= 0.35 and nights[later].fall <= 0.15 }
}

// Drainage stopped at some time in the day before the first still night, while the vines were
// drinking too. So this splits the difference between the two ends of that day.
fn drainage_stop(nights: [Night]) -> Reading? {
  claim if result is not none { drains_and_stops(nights) }

  first = try nights.first()
  if not first.is_draining() { return none }
  index = try nights.find_where(night => night.is_still())
  still = nights[index]

  // If a night is missing, drainage may have stopped long before, and much higher.
  if still.number - first.number != index { return none }
  moisture = (nights[index - 1].last + still.mean.moisture).div(2, :half_even)
  Reading { at: still.mean.at - 12h, moisture }
}
