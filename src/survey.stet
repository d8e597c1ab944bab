// Everything that the record shows, ready to be drawn or listed.
part proofs/survey

import ./fronts { Front }
import ./full_level
import ./level_noise { LevelNoise }
import ./levels { Levels }
import ./periods { Period }
import ./probes { Depth, Probe, Reading }
import ./rise_noise
import ./rises { LeastRise, MinRise, Rise }
import ./spells { Spell }
import ./thirsty_level
import ./traces { Trace }
import ./waterings { Watering }

// A probe is noisy if its least rise had to be set above the user's.
pub data Layer { trace: Trace, levels: Levels, least_rise: LeastRise, is_noisy: Bool }

pub data Survey { roots: Depth, layers: List<Layer>, fronts: List<Front>, unexplained: List<Rise> }

// Each of its levels was read from a drying spell in its own trace.
spec fn Layer.reveals_its_levels(self, log: [Watering]) -> Bool {
  (if @levels.full is some(level) {
    any spell: Spell {
      full_level.drains_to(spell.nights, level.moisture)
        and is_drying_spell(spell, @trace, log, @least_rise)
    }
  })
    and if @levels.thirsty is some(level) {
      any spell: Spell {
        thirsty_level.slows_at(spell.days, level.moisture)
          and is_drying_spell(spell, @trace, log, @least_rise)
      }
    }
}

// Whatever the rules make of a trace, no level is drawn where the soil has never been, and soil
// that never dried is never called thirsty.
spec fn Layer.keeps_to_its_trace(self) -> Bool {
  (if @levels.full is some(level) { probes.spans(@trace.readings, level.moisture) })
    and if @levels.thirsty is some(level) {
      probes.spans(@trace.readings, level.moisture) and probes.falls_by(@trace.readings, 0.2)
    }
}

// A thirsty level is within the root zone, and at least 2 points below any full level.
spec fn Layer.has_plausible_thirst(self, roots: Depth) -> Bool {
  thirsty = @levels.thirsty else return true
  @trace.depth <= roots and if @levels.full is some(full) { full.moisture - thirsty.moisture >= 2 }
}

// The spell was measured from a run of the trace's readings that has no gain in it.
spec fn is_drying_spell(
  spell: Spell,
  trace: Trace,
  log: [Watering],
  least_rise: LeastRise,
) -> Bool {
  any end in 0..=trace.readings.size {
    any first in 0..=end {
      run = trace.readings[first..end]
      spell.is_measured_from(run, log) and has_no_gain(run, least_rise)
    }
  }
}

spec fn has_no_gain(readings: [Reading], least_rise: LeastRise) -> Bool {
  every low in readings {
    every high in readings { not rises.is_gain(low, high, least_rise) }
  }
}

// How many times the rise is credited to a watering or marked as unexplained.
spec fn Survey.mentions(self, rise: Rise) -> Int {
  fronts.credits(@fronts, rise) + fronts.copies(@unexplained, rise)
}

pub fn Survey.new(recorded: [Probe], log: [Watering], roots: Depth, min_rise: MinRise) -> Survey {
  proved require probes.is_stack(recorded)

  // Each probe has a layer, in the same order, and its trace is made of its own readings.
  claim result.roots == roots and result.layers.size == recorded.size
  claim every index, layer in result.layers { layer.trace.is_smoothed_from(recorded[index]) }

  // Each probe's least rise comes from its own readings. It's the user's, unless it's marked noisy.
  claim every index, layer in result.layers {
    layer.least_rise == rise_noise.least_rise(recorded[index], min_rise)
  }

  claim every layer in result.layers {
    layer.least_rise >= min_rise and layer.is_noisy == (layer.least_rise != min_rise)
  }

  // No rise is credited twice, or both credited and marked.
  claim every rise: Rise { result.mentions(rise) <= 1 }

  // No rise is made up, and every gain in a trace is part of one that's credited or marked.
  claim every rise: Rise {
    if result.mentions(rise) > 0 {
      any index, layer in result.layers { rise.was_recorded_by(recorded[index], layer.least_rise) }
    }
  }

  claim every layer in result.layers {
    every low in layer.trace.readings {
      every high in layer.trace.readings {
        if rises.is_gain(low, high, layer.least_rise) {
          any rise: Rise {
            result.mentions(rise) > 0
              and rise.depth == layer.trace.depth
              and rise.overlaps(low.at, high.at)
          }
        }
      }
    }
  }

  // Each entry of the log gets no credit that's too early or too late, and all that's due.
  claim result.fronts.size == log.size
  claim every index, front in result.fronts {
    identical(front.watering, log[index]) and front.is_timely()
  }

  claim every front in result.fronts {
    every rise in result.unexplained { not front.is_due(rise, recorded) }
  }

  claim every front in result.fronts {
    every rise in front.rises {
      not fronts.is_due_to_more(result.fronts, front.watering, rise, recorded)
    }
  }

  // An entry that adds up to under 1 mm with its neighbors explains no rise, and isn't called lost.
  // No other is marked as negligible, and so excused from the credit that it's due.
  claim every front in result.fronts { front.is_negligible == front.watering.is_negligible_in(log) }
  claim every front in result.fronts {
    if front.watering.is_negligible_in(log) { front.rises.is_empty() and front.loss(roots) is none }
  }

  // Water is lost only if a probe below the roots recorded a gain.
  claim every front in result.fronts {
    if front.loss(roots) is some(rise) {
      any index, layer in result.layers {
        recorded[index].depth > roots and rise.was_recorded_by(recorded[index], layer.least_rise)
      }
    }
  }

  // An entry is checked just when a probe below the roots recorded until 72 hours after it.
  claim every front in result.fronts {
    front.is_checked(roots) == any probe in recorded {
      probe.depth > roots and fronts.is_watched_by(front.watering, probe)
    }
  }

  // There's no level that the readings don't reveal, and no thirst below the roots.
  claim every layer in result.layers { layer.reveals_its_levels(log) }
  claim every layer in result.layers { layer.has_plausible_thirst(roots) }
  claim every layer in result.layers { layer.keeps_to_its_trace() } by {
    revealed_levels_keep_to_the_trace(layer, log)
  }

  var layers = List<Layer>(), all_rises = List<Rise>()
  for index, probe in recorded {
    invariant fronts.are_in_order(all_rises) and fronts.are_at_probes(all_rises, recorded[..index])
    invariant layers.size == index
      and every at, layer in layers { layer.trace.is_smoothed_from(recorded[at]) }
    invariant every rise in all_rises {
      any at, layer in layers { rise.was_recorded_by(recorded[at], layer.least_rise) }
    }

    invariant every layer in layers { rises.miss_no_gain(all_rises, layer.trace, layer.least_rise) }

    trace = Trace.of(probe)
    least_rise = rise_noise.least_rise(probe, min_rise)
    found = rises.find(trace, least_rise)
    has_roots = not probes.is_below_roots(probe.depth, roots)
    drying = spells.between(found, trace, LevelNoise(probe), log)
    prove every spell in drying { is_drying_spell(spell, trace, log, least_rise) } by {
      no_rise_means_no_gain(spell, found, trace, log, least_rise)
    }

    is_noisy = least_rise > min_rise
    layers.push(Layer { trace, levels: levels.estimate(drying, has_roots), least_rise, is_noisy })
    all_rises.extend(found)
  }

  tracing = fronts.follow(log, all_rises, recorded)
  prove every rise: Rise { fronts.copies(all_rises, rise) <= 1 }

  Survey { roots, layers, fronts: tracing.fronts, unexplained: tracing.unexplained }
}

// Keeps the period's readings, and the water that was on its way down then. The levels are still
// those of the whole record.
pub fn Survey.narrow_to(edit self, period: Period) {
  // Each rise of the period is still credited to the same watering, or still marked.
  claim every rise: Rise {
    if period.from <= rise.arrival.at < period.until {
      @mentions(rise) == (old self).mentions(rise)
    }
  }

  claim every front in @fronts {
    any whole in old @fronts { identical(front, whole) }
  }

  claim @unexplained
    == (old @unexplained).filter(rise => period.from <= rise.arrival.at < period.until)

  // Each watering of the period is kept, even if no rise came of it.
  claim every whole in old @fronts {
    if period.from <= whole.watering.end and whole.watering.start < period.until {
      any front in @fronts { identical(front, whole) }
    }
  }

  claim @roots == old @roots and @layers.size == (old @layers).size
  claim every index, whole in old @layers {
    @layers[index].levels == whole.levels
      and @layers[index].least_rise == whole.least_rise
      and @layers[index].is_noisy == whole.is_noisy
      and @layers[index].trace.depth == whole.trace.depth
      and @layers[index].trace.readings
        == whole.trace.readings.filter(reading => period.from <= reading.at < period.until)
  }

  for edit layer in @layers {
    layer.trace.readings.retain(reading => period.has(reading.at))
  }

  @unexplained.retain(rise => period.has(rise.arrival.at))
  @fronts.retain(front => {
    start = front.watering.start
    period.overlaps(start, front.watering.end)
      or front.rises.any(rise => period.overlaps(min(start, rise.arrival.at), rise.arrival.at))
  })
}

// Both those that are credited and those that aren't.
pub fn Survey.rises_at(self, depth: Depth) -> List<Rise> {
  (@fronts.flat_map(front => front.rises) + @unexplained).filter(rise => rise.depth == depth)
}

// Without a working probe below the roots, finding no losses says nothing.
pub fn Survey.can_see_losses(self) -> Bool {
  @layers.any(layer => {
    probes.is_below_roots(layer.trace.depth, @roots) and not layer.trace.readings.is_empty()
  })
}

// Returns true if the output has to warn that this entry's loss could have been missed. Where no
// losses can be seen, the headline says that once for all of them.
pub fn Survey.is_unchecked(self, front: Front) -> Bool {
  @can_see_losses() and front.loss(@roots) is none and not front.is_checked(@roots)
}
