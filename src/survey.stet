// Everything that the record shows, ready to be drawn or listed.
import ./fronts { Front }
import ./levels { Levels }
import ./noise { Noise }
import ./periods { Period }
import ./probes { Depth, Probe }
import ./rises { Rise, Threshold }
import ./spells
import ./waterings { Watering }

pub data Layer { probe: Probe, levels: Levels }

pub data Survey { roots: Depth, layers: List<Layer>, fronts: List<Front>, unexplained: List<Rise> }

pub fn Survey.new(
  recorded: [Probe],
  log: [Watering],
  roots: Depth,
  threshold: Threshold,
) -> Survey {
  proved require probes.is_stack(recorded)

  stack = recorded.map(probe => probe.without_spikes())
  var layers = List<Layer>(), all_rises = List<Rise>()
  for index, probe in stack {
    invariant fronts.are_in_order(all_rises) and fronts.are_at_probes(all_rises, stack[..index])

    found = rises.find(probe, threshold)
    has_roots = not probes.is_below_roots(probe.depth, roots)
    drying = spells.between(found, probe, Noise(recorded[index]), log)
    layers.push(Layer { probe, levels: levels.estimate(drying, has_roots) })
    prove fronts.are_in_order(found)
    prove every rise in all_rises { rise.depth < probe.depth }
    all_rises.extend(found)
  }

  tracing = fronts.follow(log, all_rises, stack)
  Survey { roots, layers, fronts: tracing.fronts, unexplained: tracing.unexplained }
}

// Keeps the period's readings, and the water that was on its way down then. The levels are still
// those of the whole record.
pub fn Survey.narrow_to(edit self, period: Period) {
  for edit layer in @layers {
    layer.probe.readings.retain(reading => period.has(reading.at))
  }

  @unexplained.retain(rise => period.has(rise.arrival.at))
  @fronts.retain(front => {
    start = front.watering.start
    period.overlaps(start, front.watering.end)
      or front.rises.any(rise => period.overlaps(min(start, rise.arrival.at), rise.arrival.at))
  })
}

// Without a working probe below the roots, finding no losses says nothing.
pub fn Survey.can_see_losses(self) -> Bool {
  @layers.any(layer => {
    probes.is_below_roots(layer.probe.depth, @roots) and not layer.probe.readings.is_empty()
  })
}
