// What the input files have in common: CSV with a header, local times, and mistakes that are
// reported by line.
import csv
import time

pub data Mistake { line: Int, message: Text }

pub type Sheet { reader: csv.Reader }

// Headings are matched without regard to case or the spaces around them.
pub fn Sheet.new(text: Str) -> Sheet {
  var reader = csv.named_reader(text, ',') catch e { fail malformed(e) }
  reader.rename_columns(name => name.trim().lower_ascii()) catch e { fail malformed(e) }
  Sheet { reader }
}

fn malformed(error: csv.ParseError) -> Mistake {
  Mistake { line: error.line, message: "{error.kind.message()}" }
}

pub fn Sheet.headings(self) -> [Text] { @reader.names }

// Moves to the next row that has anything in it, or returns false at the end.
pub fn Sheet.next_row(edit self) -> Bool {
  loop {
    has_row = @reader.next() catch e { fail malformed(e) }
    if not has_row { return false }
    if @reader.row.any(cell => not cell.is_blank()) { return true }
  }
}

// A column that the file leaves out is read as blank.
pub fn Sheet.cell(self, heading: Str) -> Str { (@reader.get(heading) else "").trim() }

pub fn Sheet.mistake(self, message: Str) -> Mistake { Mistake { line: @reader.line, message } }

pub fn Sheet.require_column(self, heading: Str) {
  if not @headings().has(heading) { fail @mistake("there's no column named {heading}") }
}

pub fn Sheet.time_in(self, heading: Str) -> Moment {
  cell = @cell(heading)
  parse_time(cell) else fail @mistake("'{cell}' isn't a local time such as 2026-07-01 06:30")
}

// Every Moment in this program is a time on the vineyard's clock, held as if that were UTC.
pub fn parse_time(text: Str) -> Moment? {
  (date, clock) = if text.has('T') { text.cut('T') } else { text.cut(' ') }
  (try time.Date.parse(date)).at(try time.TimeOfDay.parse(try clock))
}

pub fn time_text(at: Moment) -> Text {
  clock = time.time_of_day(at)
  "{time.date(at)} {clock.hour.zero_pad(2)}:{clock.minute.zero_pad(2)}"
}

expect parse_time("2026-07-01T06:30:00") == parse_time("2026-07-01 06:30")
expect parse_time("2026-07-01 06:30").map(at => time_text(at)) == "2026-07-01 06:30"
expect parse_time("2026-07-01T06:30:00Z") is none
expect parse_time("2026-02-30 06:30") is none
