// Follows each watering down from one probe to the next, by crediting it with the rises that it
// explains.
import ./gaps
import ./probes { Depth, Probe }
import ./rises { Rise }
import ./waterings { Millimeters, Watering }

// Logs are kept by hand, and a slow arrival is hard to time, so an effect may seem this early.
const slack = 1h

// To rule out a loss, a probe has to go on recording for this long after the watering ends.
const watch = 72h

// A wetting front: one watering, and the rises that are credited to it, shallowest first.
// `watched_to` is the depth of the deepest probe that was recording all through its watch.
// A negligible watering adds up to under 1 mm with its neighbors.
pub data Front { watering: Watering, rises: List<Rise>, watched_to: Depth?, is_negligible: Bool }

fn Front.new(watering: Watering, is_negligible: Bool, stack: [Probe]) -> Front {
  claim identical(result.watering, watering) and result.rises.is_empty()
  claim result.is_negligible == is_negligible
  claim if probes.is_stack(stack) { result.knows_its_watchers(stack) }

  deepest =
    stack.last_where(probe => gaps.was_recording(probe, watering.start, watering.end + watch))
  Front { watering, rises: [], watched_to: deepest?.depth, is_negligible }
}

pub spec fn is_watched_by(watering: Watering, probe: Probe) -> Bool {
  gaps.covers(probe, watering.start, watering.end + 72h)
}

pub spec fn Front.knows_its_watchers(self, stack: [Probe]) -> Bool {
  (if @watched_to is some(depth) {
    any probe in stack { probe.depth == depth and is_watched_by(@watering, probe) }
  })
    and every probe in stack {
      if is_watched_by(@watering, probe) { @watched_to is some(depth) and probe.depth <= depth }
    }
}

// Returns true if a probe below the roots would have seen this water, had it got there.
pub fn Front.is_checked(self, roots: Depth) -> Bool {
  @watched_to is some(depth) and probes.is_below_roots(depth, roots)
}

// Returns the rise that shows that some of this water sank below the roots.
pub fn Front.loss(self, roots: Depth) -> Rise? {
  claim (result is not none) == any rise in @rises { rise.depth > roots }
  claim if result is some(rise) { rise.depth > roots and @rises.has(rise) }

  @rises.first_where(rise => probes.is_below_roots(rise.depth, roots))
}

pub data Tracing { fronts: List<Front>, unexplained: List<Rise> }

// Where a front was seen, and when water was arriving there. The surface has a depth of 0.
data Sighting { depth: Int, from: Moment, until: Moment }

pub fn follow(log: [Watering], rises: [Rise], stack: [Probe]) -> Tracing {
  proved require are_in_order(rises)
  proved require are_at_probes(rises, stack)

  // Each rise is credited to one watering or is unexplained: never both, twice or neither.
  claim every rise: Rise {
    credits(result.fronts, rise) + copies(result.unexplained, rise) == copies(rises, rise)
  }

  // Only logged waterings get credit.
  claim result.fronts.size == log.size
  claim every index, front in result.fronts { identical(front.watering, log[index]) }

  claim if probes.is_stack(stack) {
    every front in result.fronts { front.knows_its_watchers(stack) }
  }

  // An entry that adds up to under 1 mm with its neighbors gets no credit. No other is marked as
  // negligible, since the mark would excuse it from the rises that it's due.
  claim every front in result.fronts {
    front.is_negligible == front.watering.is_negligible_in(log)
      and if front.is_negligible { front.rises.is_empty() }
  }

  // No watering is credited with a rise that came more than an hour before it, or too long after.
  claim every front in result.fronts { front.is_timely() }

  // A rise isn't left unexplained if a watering was due at its probe.
  claim every front in result.fronts {
    every rise in result.unexplained { not front.is_due(rise, stack) }
  }

  // Nor is it credited to a watering if one with ten times its amount was due there.
  claim every front in result.fronts {
    every rise in front.rises {
      not is_due_to_more(result.fronts, front.watering, rise, stack)
    }
  }

  negligible = waterings.are_negligible(log)
  var fronts = List.filled_by(log.size, index => Front(log[index], negligible[index], stack))
  var unexplained = List<Rise>()
  for done, rise in rises {
    invariant every one: Rise {
      credits(fronts, one) + copies(unexplained, one) == copies(rises[..done], one)
    }

    invariant every front in fronts { are_in_order(front.rises) }
    invariant every front in fronts {
      every credited in front.rises { rises[..done].has(credited) }
    }

    invariant every front in fronts {
      every left in unexplained { not front.is_due(left, stack) }
    }

    if likeliest_cause(fronts, rise, stack) is some(index) {
      spec front = fronts[index]
      fronts[index].rises.push(rise)
      prove every left in unexplained { not front.is_due(left, stack) and left.depth <= rise.depth }
    } else {
      unexplained.push(rise)
    }
  }

  Tracing { fronts, unexplained }
}

pub spec fn copies(rises: [Rise], rise: Rise) -> Int { rises.count(other => other == rise) }

pub spec fn credits(fronts: [Front], rise: Rise) -> Int {
  fronts.sum(front => copies(front.rises, rise))
}

// The rises go from the shallowest probe to the deepest, and in time order for each.
pub spec fn are_in_order(rises: [Rise]) -> Bool {
  every later in 0..rises.size {
    every earlier in 0..later { precedes(rises[earlier], rises[later]) }
  }
}

spec fn precedes(one: Rise, other: Rise) -> Bool {
  one.depth < other.depth or (one.depth == other.depth and one.peak < other.peak)
}

pub spec fn are_at_probes(rises: [Rise], stack: [Probe]) -> Bool {
  every rise in rises {
    any probe in stack { probe.depth == rise.depth }
  }
}

spec fn follows_watering(rise: Rise, watering: Watering) -> Bool {
  rise.before - watering.end <= min(4h + 20m * Int(rise.depth), 72h)
}

spec fn follows_rise(rise: Rise, upper: Rise) -> Bool {
  upper.depth < rise.depth
    and upper.before <= rise.arrival.at + 1h
    and rise.before - upper.peak <= min(4h + 1h * (Int(rise.depth) - upper.depth), 72h)
}

// Each rise came at most an hour before the watering, and soon enough after it, or after one of its
// rises higher up.
pub spec fn Front.is_timely(self) -> Bool {
  every rise in @rises { @is_in_time_for(rise) }
}

spec fn Front.is_in_time_for(self, rise: Rise) -> Bool {
  @watering.start <= rise.arrival.at + 1h
    and (follows_watering(rise, @watering) or any upper in @rises { follows_rise(rise, upper) })
}

// This water isn't negligible, has no rise at that probe, and the rise came in time to be its next
// step: from the surface to the top probe, or from one probe to the next.
pub spec fn Front.is_due(self, rise: Rise, stack: [Probe]) -> Bool {
  is_first_step = follows_watering(rise, @watering) and not has_probe_between(stack, 0, rise.depth)
  is_next_step = any upper in @rises {
    follows_rise(rise, upper) and not has_probe_between(stack, upper.depth, rise.depth)
  }

  not @is_negligible
    and @watering.start <= rise.arrival.at + 1h
    and (is_first_step or is_next_step)
    and every credited in @rises { credited.depth != rise.depth }
}

pub spec fn is_due_to_more(
  fronts: [Front],
  watering: Watering,
  rise: Rise,
  stack: [Probe],
) -> Bool {
  any rival in fronts {
    rival.watering.has_ten_times(watering) and rival.is_due(rise, stack)
  }
}

spec fn has_probe_between(stack: [Probe], upper: Int, lower: Int) -> Bool {
  any probe in stack { upper < probe.depth < lower }
}

fn likeliest_cause(fronts: [Front], rise: Rise, stack: [Probe]) -> Size? {
  claim if result is some(index) { index < fronts.size and fronts[index].is_in_time_for(rise) }
  claim if result is some(index) { not fronts[index].is_negligible }
  claim if result is none {
    every front in fronts {
      if are_in_order(front.rises) and are_at_probes(front.rises, stack) {
        not front.is_due(rise, stack)
      }
    }
  }

  // No entry that could explain the rise has ten times the amount of the one that's chosen.
  claim if result is some(index) {
    every rival in fronts {
      if rival.watering.has_ten_times(fronts[index].watering) {
        not rival.could_explain(rise, stack)
      }
    }
  }

  var candidates = List<Size>(), largest: Millimeters = 0.0
  for index, front in fronts {
    invariant every at in candidates { at < index and fronts[at].is_in_time_for(rise) }
    invariant every at in candidates { not fronts[at].is_negligible }
    invariant every at in 0..index {
      if fronts[at].could_explain(rise, stack) {
        candidates.size > 0 and (fronts[at].watering.amount else 0.0) <= largest
      }
    }

    invariant if candidates.size == 0 {
      largest == 0.0
    } else {
      any at in candidates { (fronts[at].watering.amount else 0.0) >= largest }
    }

    if not front.could_explain(rise, stack) { continue }
    candidates.push(index)
    if front.watering.amount is some(amount) and amount > largest { largest = amount }
  }

  candidates.retain(index => not fronts[index].watering.is_dwarfed_by(largest))
  candidates.max_by(index => fronts[index].rank(rise))
}

// The front that was seen nearest above ranks highest. Next comes one that needs no slack, and then
// the most recent.
fn Front.rank(self, rise: Rise) -> (Int, Bool, Moment) {
  source = @sighting_above(rise)
  (source.depth, source.from <= rise.arrival.at, source.from)
}

fn Front.could_explain(self, rise: Rise, stack: [Probe]) -> Bool {
  claim if result { @is_in_time_for(rise) and not @is_negligible }
  claim if are_in_order(@rises) and are_at_probes(@rises, stack) and @is_due(rise, stack) { result }

  if @is_negligible or @watering.start > rise.arrival.at + slack { return false }
  source = @sighting_above(rise)
  source.could_reach(rise, stack) and not @is_spent(source, rise.depth)
}

// Once a front has peaked at a probe, it only explains another rise there if water was still
// arriving above. So a day's rain may come in showers, but a watering can't cover for a later leak.
fn Front.is_spent(self, source: Sighting, depth: Depth) -> Bool {
  @rises.any(earlier => earlier.depth == depth and earlier.peak >= source.until)
}

// Returns the rise that this one follows from, or none if its water came straight from the surface.
pub fn Front.rise_above(self, rise: Rise) -> Rise? {
  @rises.last_where(upper => upper.depth < rise.depth and upper.before <= rise.arrival.at + slack)
}

fn Front.sighting_above(self, rise: Rise) -> Sighting {
  match @rise_above(rise) {
    some(upper) => Sighting { depth: upper.depth, from: upper.before, until: upper.peak }
    none => Sighting { depth: 0, from: @watering.start, until: @watering.end }
  }
}

fn Sighting.could_reach(self, rise: Rise, stack: [Probe]) -> Bool {
  delay = rise.before - @until
  if delay > @longest_delay(rise.depth) { return false }

  // Water can slip past one working probe down a crack, but then it travels quickly.
  silent_probes = stack.count(probe => {
    @depth < probe.depth < rise.depth and gaps.was_recording(probe, @from, rise.arrival.at)
  })

  silent_probes == 0 or (silent_probes == 1 and delay <= 12h)
}

// Water slows down once it's no longer being poured on.
fn Sighting.longest_delay(self, depth: Depth) -> Duration {
  per_centimeter = if @depth == 0 { 20m } else { 1h }
  min(4h + per_centimeter * (Int(depth) - @depth), 72h)
}
