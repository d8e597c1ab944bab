import ./helpers { hour, probe_through, rise_at, watering_at, with_gap }
import ./probes { Reading }

fn working_probes() -> List<Probe> {
  depths: List<Depth> = [10, 30, 60, 90]
  depths.map(depth => probe_through([(0, 20.0), (100, 20.0)], depth))
}

// Lists the depths that each watering is credited with, and then those of the unexplained rises.
fn credited(log: [Watering], rises: [Rise], stack: [Probe] = working_probes()) -> Text {
  tracing = follow(log, rises, stack)
  depths = tracing.fronts.map(front => front.rises.map(rise => rise.depth))
  "{depths} {tracing.unexplained.map(rise => rise.depth)}"
}

test "a watering is followed from probe to probe" {
  found = [rise_at(10, 6), rise_at(30, 9), rise_at(60, 30), rise_at(90, 60)]
  expect credited([watering_at(5)], found) == "[[10, 30, 60, 90]] []"
  expect credited([], found) == "[] [10, 30, 60, 90]"
}

test "a rise that's too early or too late is unexplained" {
  log = [watering_at(10)]
  expect credited(log, [rise_at(10, each(9, 18))]) == "[[10]] []"
  expect credited(log, [rise_at(10, each(8, 19))]) == "[[]] [10]"
  expect credited(log, [rise_at(10, 10), rise_at(30, 35)]) == "[[10, 30]] []"
  expect credited(log, [rise_at(10, 10), rise_at(30, 36)]) == "[[10]] [30]"
}

test "of several waterings, the latest that had started gets the credit" {
  log = [watering_at(3), watering_at(5), watering_at(7)]
  expect credited(log, [rise_at(10, 6)]) == "[[], [10], []] []"
}

test "a watering that's logged twice is credited once" {
  expect credited([watering_at(5), watering_at(5)], [rise_at(10, 6), rise_at(30, 7)])
    == "[[10, 30], []] []"
}

test "a light watering isn't blamed for an earlier one's slow arrival" {
  found = [rise_at(10, 1), rise_at(10, 31), rise_at(30, 4), rise_at(60, 14), rise_at(90, 36)]
  expect credited([watering_at(0), watering_at(30)], found) == "[[10, 30, 60, 90], [10]] []"
}

test "a long rain explains two showers, but a short watering doesn't" {
  found = [rise_at(10, 1), rise_at(10, 7)]
  expect credited([Watering { kind: :rain, start: hour(0), end: hour(9) }], found)
    == "[[10, 10]] []"
  expect credited([watering_at(0)], found) == "[[10]] [10]"
}

test "water passes one silent probe if it's quick, and never two" {
  log = [watering_at(0)]
  expect credited(log, [rise_at(10, 1), rise_at(60, 5)]) == "[[10, 60]] []"
  expect credited(log, [rise_at(10, 1), rise_at(60, 20)]) == "[[10]] [60]"
  expect credited(log, [rise_at(10, 1), rise_at(90, 5)]) == "[[10]] [90]"
}

test "probes that weren't recording don't break the chain" {
  stack = working_probes().map(probe => with_gap(probe, 3, 18))
  expect credited([watering_at(0)], [rise_at(10, 1), rise_at(90, 20)], stack) == "[[10, 90]] []"
}

test "a brief outage doesn't let water past probes that never rose" {
  stack = working_probes().map(probe => with_gap(probe, 10, 12))
  expect credited([watering_at(0)], [rise_at(90, 25)], stack) == "[[]] [90]"
}

// Each bit of `risen` says whether one of the probes rose.
test "whichever probes rose, and however soon, an outage of up to 6 hours changes no credit" {
  (stack, log) = (working_probes(), [watering_at(3)])
  (length, hours_apart) = (each(2, 4, 6), each(2, 7, 15))
  for from in 0..64 {
    interrupted = stack.map(probe => with_gap(probe, from, from + length))
    for risen in 0..16 {
      var found = List<Rise>()
      for index, probe in stack {
        if (risen >> index) & 1 == 1 { found.push(rise_at(probe.depth, 4 + index * hours_apart)) }
      }

      expect follow(log, found, interrupted) == follow(log, found, stack)
    }
  }
}

// Its climb begins this long after the given hour.
fn rise_after(depth: Depth, start: Int, delay: Duration) -> Rise {
  before = hour(start) + delay
  Rise {
    depth,
    before,
    arrival: Reading { at: before + 10m, moisture: 21 },
    peak: before + 1h,
    gain: 5,
  }
}

test "each limit on a delay holds to the second" {
  // The watering ends at hour 1, and its rise at 10 cm peaks at hour 2.
  top: List<Rise> = [rise_at(10, 1)]
  (above, stack, depth, since, limit) = each(
    (List<Rise>(), List<Probe>(), 30, 1, 14h),
    (List<Rise>(), List<Probe>(), 300, 1, 72h),
    (top, List<Probe>(), 30, 2, 24h),
    (top, List<Probe>(), 90, 2, 72h),
    (top, working_probes(), 60, 2, 12h),
  )
  (extra, unexplained) = each((0s, 0), (1s, 1))
  found = above + [rise_after(Depth(depth), since, limit + extra)]
  expect follow([watering_at(0)], found, stack).unexplained.size == unexplained
}

test "a watering that starts just as a rise arrives had started" {
  expect credited([watering_at(3), watering_at(6)], [rise_at(10, 6)]) == "[[], [10]] []"
}

test "a watering that ends just as its rise peaks explains no other" {
  expect credited([watering_at(0)], [rise_at(10, 0), rise_at(10, 3)]) == "[[10]] [10]"
}

test "probes that were out for over 6 hours, or started late, don't break the chain" {
  (from, to) = each((10, 17), (-1, 2))
  stack = working_probes().map(probe => with_gap(probe, from, to))
  expect credited([watering_at(0)], [rise_at(90, 25)], stack) == "[[90]] []"
}

test "probes that have died for good don't break the chain" {
  stack = working_probes().map(probe => with_gap(probe, 3, 101))
  expect credited([watering_at(0)], [rise_at(10, 1), rise_at(90, 20)], stack) == "[[10, 90]] []"
}

type Hour = Int where 0 <= it <= 30
type Power = Int where 0 <= it <= 7

// Its amount is 3 to this power, in hundredths of a millimeter.
data Entry { start: Hour, power: Power? }
type Entries = List<Entry> where it.size <= 8

fn Entry.hundredths(self) -> Int? { @power.map(power => (3).pow(power)) }

// Each rise is judged from how the fronts stood when it came to be credited.
test "a rise goes to the likeliest entry that none with ten times its amount rivals" (
  entries: Entries,
  arrivals: [Hour; 4],
) {
  stack = working_probes()
  log = entries.map(entry => {
    Watering { ..watering_at(entry.start), amount: entry.hundredths().map(n => F64(n) / 100.0) }
  })

  found = List.filled_by(4, index => rise_at(stack[index].depth, arrivals[index]))
  for done, rise in found {
    (before, after) = (follow(log, found[..done], stack), follow(log, found[..done + 1], stack))
    able = List.filled_by(log.size, i => i).filter(i => before.fronts[i].could_explain(rise, stack))
    left = able.filter(i => {
      not able.any(j => {
        entries[i].hundredths() is some(less)
          and entries[j].hundredths() is some(more)
          and more >= 10 * less
      })
    })

    expect after.fronts.find_where(front => front.rises.has(rise))
      == left.max_by(i => before.fronts[i].rank(rise))
  }
}

test "a tenth is exactly a tenth, however the amounts round in binary" {
  (places, extra) = (each(10.0, 100.0, 1000.0), each(0, 1))
  for count in 1..=500 {
    log = [
      Watering { ..watering_at(3), amount: F64(10 * count - extra) / places },
      Watering { ..watering_at(4), amount: F64(count) / places },
      // This comes too late for the rise, but keeps the others from being negligible.
      watering_at(20),
    ]
    expect credited(log, [rise_at(10, 5)], [])
      == if extra == 0 { "[[10], [], []] []" } else { "[[], [10], []] []" }
  }
}

test "a heavy watering that couldn't explain a rise doesn't keep a light one from it" {
  log = [Watering { ..watering_at(0), amount: 40.0 }, Watering { ..watering_at(30), amount: 2.0 }]
  expect credited(log, [rise_at(10, 1), rise_at(10, 31)]) == "[[10], [10]] []"
}

type Quarter = Int where 0 <= it <= 12
type Hundredths = Int where 1 <= it <= 110

// It starts after this many quarters of a day, or a second later.
data Shower { start: Quarter, is_late: Bool, amount: Hundredths? }

fn Shower.seconds(self) -> Int {
  @start * 21_600 + if @is_late { 1 } else { 0 }
}

test "a rise is explained just when its entry and those within 24 hours add up to 1 mm" (
  own: Hundredths,
  others: List<Shower>,
) {
  // None of the others starts near enough to explain the rise.
  showers = [Shower { start: 6, is_late: false, amount: own }]
    + others.filter(shower => not (5 <= shower.start <= 6))
  log = showers.map(shower => {
    start = hour(0) + 1s * shower.seconds()
    Watering { kind: :rain, start, end: start, amount: shower.amount.map(n => F64(n) / 100.0) }
  })

  near = showers.filter(shower => (shower.seconds() - 36 * 3600).abs() <= 24 * 3600)
  is_enough =
    near.any(shower => shower.amount is none) or near.sum(shower => shower.amount else 0) >= 100
  tracing = follow(log, [rise_at(10, 37)], [])
  expect (tracing.fronts[0].rises.size, tracing.unexplained.size)
    == if is_enough { (1, 0) } else { (0, 1) }
}

test "exactly 1 mm is enough, however it's split, and so is exactly 24 hours" {
  (short, late) = each((0, 0s), (1, 0s), (0, 1s))
  for first in 1..98 {
    for second in 1..99 - first {
      log = [
        Watering { ..watering_at(0), amount: F64(first) / 100.0 },
        Watering { ..watering_at(24), amount: F64(second) / 100.0 },
        Watering {
          ..watering_at(48),
          start: hour(48) + late,
          amount: F64(100 - first - second - short) / 100.0,
        },
      ]
      expect credited(log, [rise_at(10, 25)], [])
        == if short == 0 and late == 0s { "[[], [10], []] []" } else { "[[], [], []] [10]" }
    }
  }
}
