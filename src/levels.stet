// Reads a probe's levels from its drying spells.
import ./full_level { drains_plainly, drains_to }
import ./probes { Moisture, Points, Reading }
import ./spells { Spell }
import ./thirsty_level { slows_at }

// A slowdown this close to the full level is the weather's doing.
pub const narrowest_range: Points = 2

// The evidence is each place where the record revealed the level.
pub data Level { moisture: Moisture, evidence: List<Reading> }

pub data Levels { full: Level?, thirsty: Level? }

pub fn estimate(spells: [Spell], has_roots: Bool) -> Levels {
  claim if result.full is some(level) {
    any spell in spells { drains_to(spell.nights, level.moisture) }
  }

  claim if any spell in spells { drains_plainly(spell.nights) } { result.full is not none }

  claim if result.thirsty is some(level) {
    has_roots and any spell in spells { slows_at(spell.days, level.moisture) }
  }

  claim if result.full is some(upper) and result.thirsty is some(lower) {
    upper.moisture - lower.moisture >= 2
  }

  full = full_level.find(spells)
  thirsty = if has_roots { thirsty_level.find(spells) } else { none }
  if full is some(upper) and thirsty is some(lower) {
    if upper.moisture - lower.moisture < narrowest_range { return Levels { full, thirsty: none } }
  }

  Levels { full, thirsty }
}
