// The levels that advice goes by: the manager's own where they're given, or else the record's.
import ./levels { Level, Levels }
import ./probes { Depth, Moisture, Probe }
import ./readings_file
import ./sheet { Sheet }

// A row of the levels file.
pub data Given { depth: Depth, full: Moisture?, thirsty: Moisture? }
  where not are_too_close(full, thirsty)

pub data Target { moisture: Moisture, is_given: Bool }
pub data Targets { full: Target?, thirsty: Target? }

fn are_too_close(full: Moisture?, thirsty: Moisture?) -> Bool {
  full is some(upper) and thirsty is some(lower) and upper - lower < levels.narrowest_range
}

// A given level is always used. Any other is the record's, and is only dropped if it's too close.
pub spec fn Targets.come_from(self, revealed: Levels, given: Given?) -> Bool {
  (full, thirsty) = (revealed.full?.moisture, revealed.thirsty?.moisture)
  clash = (given?.full else full) is some(upper)
    and (given?.thirsty else thirsty) is some(lower)
    and upper - lower < 2
  is_either(@full, given?.full, if clash { none } else { full })
    and is_either(@thirsty, given?.thirsty, if clash { none } else { thirsty })
}

spec fn is_either(level: Target?, given: Moisture?, revealed: Moisture?) -> Bool {
  level?.moisture == (given else revealed)
    and if level is some(known) { known.is_given == (given is not none) }
}

pub spec fn Targets.are_apart(self) -> Bool {
  if @full is some(upper) and @thirsty is some(lower) { upper.moisture - lower.moisture >= 2 }
}

pub fn choose(revealed: Levels, given: Given?) -> Targets {
  claim result.come_from(revealed, given) and result.are_apart()

  full = target(revealed.full, given?.full)
  thirsty = target(revealed.thirsty, given?.thirsty)
  if are_too_close(full?.moisture, thirsty?.moisture) {
    return Targets { full: target(none, given?.full), thirsty: target(none, given?.thirsty) }
  }

  Targets { full, thirsty }
}

fn target(revealed: Level?, given: Moisture?) -> Target? {
  if given is some(moisture) { return Target { moisture, is_given: true } }
  Target { moisture: (try revealed).moisture, is_given: false }
}

pub fn parse(text: Str, stack: [Probe]) -> List<Given> {
  var file = Sheet(text), rows = List<Given>()
  for heading in ["depth", "full", "thirsty"] { file.require_column(heading) }
  while file.next_row() {
    depth = readings_file.parse_depth(file.cell("depth").lower_ascii())
      else fail file.mistake("'{file.cell("depth")}' isn't a depth such as 30 or 30cm")
    if not stack.any(probe => probe.depth == depth) {
      fail file.mistake("there's no probe at {depth} cm")
    }

    if rows.any(row => row.depth == depth) { fail file.mistake("two rows are at {depth} cm") }
    (full, thirsty) = (level_in(file, "full"), level_in(file, "thirsty"))
    if are_too_close(full, thirsty) {
      fail file.mistake("the thirsty level must be at least 2 points below the full level")
    }

    rows.push(Given { depth, full, thirsty })
  }

  rows
}

// The range goes by the number as it's written, since 0.996 is rounded to 1 when it's read.
fn level_in(file: Sheet, heading: Str) -> Moisture? {
  cell = file.cell(heading)
  if cell.is_empty() { return none }
  if cell.to_float() is some(number) and 1.0 <= number <= 100.0 {
    return readings_file.parse_moisture(cell) else panic("a number from 1 to 100 is a moisture")
  }

  fail file.mistake("'{cell}' isn't a level from 1 to 100 percent")
}
