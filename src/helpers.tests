// Short ways for tests to write their inputs.
import ./sheet

// Counts from midnight at the start of 1 July 2026.
pub fn hour(count: Int) -> Moment {
  (sheet.parse_time("2026-07-01 00:00") else panic("that's a time")) + 1h * count
}
