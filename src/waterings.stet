// The manager's log of waterings and rain. The code calls both a watering.
import time
import ./sheet { Sheet }

pub type Kind = watering | rain
pub type Millimeters = F64 where 0 <= it < F64.infinity()

pub data Watering { kind: Kind, start: Moment, end: Moment, amount: Millimeters? = none }
  where start <= end

// A small entry can be set aside in three ways, each for one purpose:
// - It's negligible if it adds up to under 1 mm with its neighbors. It then explains no rise.
// - It's dwarfed by an entry with ten times its amount, and gets no rise that both could explain.
// - It's slight if it's under 2 mm by itself. Advice then ignores it, but it may explain a rise.
// An entry with no amount is none of these.

const least_for_advice = 2.0

pub fn Watering.is_slight(self) -> Bool { @amount is some(amount) and amount < least_for_advice }

pub spec fn Watering.has_ten_times(self, other: Watering) -> Bool {
  @amount is some(more) and other.amount is some(less) and more > less and more >= 10.0 * less
}

pub fn Watering.is_dwarfed_by(self, amount: Millimeters) -> Bool {
  own = @amount else return false

  // In binary, ten times 0.14 is a hair over 1.4.
  own < amount and (10.0 * own <= amount or 10.0 * own - amount <= 1.0e-15 * amount)
}

// Amounts are added up in trillionths of a millimeter, since in binary 0.7 + 0.2 + 0.1 is under 1.
const millimeter = 1_000_000_000_000

type Share = Int where 0 <= it <= millimeter

// What an entry puts toward a millimeter. One with no amount may have been any amount.
fn Watering.share(self) -> Share {
  if @amount is some(amount) and amount < 1.0 {
    (amount * F64(millimeter)).round().to_int(0, millimeter) else panic("it's from 0 to 1 mm")
  } else {
    millimeter
  }
}

// The log's entries that start within 24 hours of this one's start add up to under 1 mm.
pub spec fn Watering.is_negligible_in(self, log: [Watering]) -> Bool {
  log.sum(other => other.share_near(@start)) < 1_000_000_000_000
}

spec fn Watering.share_near(self, start: Moment) -> Int {
  if start - 24h <= @start <= start + 24h { @share() } else { 0 }
}

// Says of each entry whether it's too little, with its neighbors, to explain a rise.
pub fn are_negligible(log: [Watering]) -> List<Bool> {
  claim result.size == log.size
  claim every index, entry in log { result[index] == entry.is_negligible_in(log) }

  ordered = log.sorted_by(entry => entry.start)
  log.map(entry => total_near(entry.start, ordered) < millimeter)
}

fn total_near(start: Moment, ordered: [Watering]) -> Int {
  proved require every later in 0..ordered.size {
    every earlier in 0..later { ordered[earlier].start <= ordered[later].start }
  }

  claim result == ordered.sum(other => other.share_near(start))

  first = ordered.partition_point(other => other.start < start - 24h)
  end = ordered.partition_point(other => other.start <= start + 24h)

  // Only the middle part is near the start, so the others add nothing.
  prove identical(ordered, ordered[..first] + ordered[first..end] + ordered[end..])
  ordered[first..end].sum(other => other.share())
}

// Returns the log's entries in order of their starts.
pub fn parse(text: Str) -> List<Watering> {
  var file = Sheet(text), log = List<Watering>()
  file.require_column("start")
  file.require_column("kind")
  while file.next_row() {
    entry = entry_in(file)

    // A rain gauge logs its dry days too, and those can't explain a rise.
    if entry.amount != 0.0 { log.push(entry) }
  }

  log.sorted_by(entry => entry.start)
}

fn entry_in(file: Sheet) -> Watering {
  kind = Kind.from_name(file.cell("kind").lower_ascii())
    else fail file.mistake("the kind '{file.cell("kind")}' isn't watering or rain")
  (start, implied_end) = period_in(file, "start")
  end = if file.cell("end").is_empty() { implied_end } else { period_in(file, "end").1 }
  if end < start { fail file.mistake("this {kind.name} ends before it starts") }
  Watering { kind, start, end, amount: amount_in(file) }
}

// Returns the first and last moments that a cell names. A date by itself is the whole day.
fn period_in(file: Sheet, heading: Str) -> (Moment, Moment) {
  if time.Date.parse(file.cell(heading)) is some(date) {
    return (date.start_of_day(), date.start_of_day() + 24h - 1s)
  }

  at = file.time_in(heading)
  (at, at)
}

fn amount_in(file: Sheet) -> Millimeters? {
  cell = file.cell("mm")
  if cell.is_empty() { return none }
  if cell.to_float() is some(number) and Millimeters.of(number) is some(amount) { return amount }
  fail file.mistake("'{cell}' isn't an amount in millimeters")
}

pub fn Watering.amount_text(self) -> Text? { @amount.map(amount => "{amount} mm") }

pub fn Watering.description(self) -> Text {
  size = @amount_text().map(amount => " of {amount}") else ""
  "{sheet.time_text(@start)} {@kind.name}{size}"
}
