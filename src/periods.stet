// The whole days that a chart or a summary covers.
import time { Date }
import ./probes { Probe }

pub data Period { from: Moment, until: Moment } where from < until

// Returns the days of the record from `first` to `last`, or none if there aren't any.
pub fn Period.of_record(stack: [Probe], first: Date?, last: Date?) -> Period? {
  earliest = time.date(try stack.filter_map(probe => probe.readings.first()?.at).min())
  latest = time.date(try stack.filter_map(probe => probe.readings.last()?.at).max())
  from = max(earliest.start_of_day(), (first else earliest).start_of_day())
  until = min(latest.start_of_day(), (last else latest).start_of_day()) + 24h
  if from < until { Period { from, until } } else { none }
}

pub fn Period.has(self, at: Moment) -> Bool { @from <= at < @until }
pub fn Period.overlaps(self, start: Moment, end: Moment) -> Bool { @from <= end and start < @until }
