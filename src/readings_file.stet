// Reads the probes from their file, which has a time column, and a column for each depth.
part proofs/readings_file

import ./probes { Depth, Moisture, Points, Probe, Reading }
import ./sheet { Sheet }

pub fn parse(text: Str) -> List<Probe> {
  claim if succeeds { probes.is_stack(result) }

  var file = Sheet(text)
  file.require_column("time")
  headings = file.headings().filter(heading => heading != "time")
  var stack = empty_probes(file, headings), scale = Scale.unknown
  while file.next_row() {
    at = file.time_in("time")
    for column, heading in headings {
      if scale != :percentages { scale = scale_of(file.cell(heading)) else scale }
      if moisture_in(file, heading) is some(moisture) {
        stack[column].readings.push(Reading { at, moisture })
      }
    }
  }

  if scale == :fractions {
    fail file.mistake(
      "the moistures are all under 1, so they look like fractions, and must be percentages"
    )
  }

  if stack.all(probe => probe.readings.is_empty()) { fail file.mistake("there are no readings") }
  for edit probe in stack { probe.readings = in_time_order(probe.readings) }
  stack.sort_by(probe => probe.depth)
  stack
}

type Scale = unknown | fractions | percentages

// This goes by the number as it's written, since 0.996 is rounded to 1 when it's read.
fn scale_of(cell: Str) -> Scale? {
  number = try cell.to_float()
  if number >= 1.0 { :percentages } else if number > 0.0 { :fractions } else { none }
}

spec fn have_distinct_depths(stack: [Probe]) -> Bool {
  every j in 0..stack.size {
    every i in 0..j { stack[i].depth != stack[j].depth }
  }
}

fn empty_probes(file: Sheet, headings: [Text]) -> List<Probe> {
  claim if succeeds { have_distinct_depths(result) }

  var stack = List<Probe>()
  for heading in headings {
    depth = parse_depth(heading)
      else fail file.mistake("the heading '{heading}' isn't a depth such as 30 or 30cm")
    if stack.any(probe => probe.depth == depth) {
      fail file.mistake("two columns are at {depth} cm")
    }

    stack.push(Probe { depth, readings: [] })
  }

  stack
}

pub fn parse_depth(heading: Str) -> Depth? {
  Depth.of(try heading.trim_suffix("cm").trim().to_int())
}

// Returns none where the logger missed a reading.
fn moisture_in(file: Sheet, heading: Str) -> Moisture? {
  cell = file.cell(heading)
  if cell.lower_ascii() is "" | "na" | "nan" { return none }
  moisture =
    parse_moisture(cell) else fail file.mistake("'{cell}' isn't a moisture from 0 to 100 percent")

  // Only an unplugged probe reads 0, and plugging it back in mustn't look like water.
  if moisture == 0 { none } else { moisture }
}

pub fn parse_moisture(cell: Str) -> Moisture? {
  Moisture.of(try Points.from_float(try cell.to_float(), :half_even))
}

// Readings with the same time are averaged. They come from downloads that overlap, and from the
// hour that's repeated when the clocks go back.
fn in_time_order(readings: [Reading]) -> List<Reading> {
  claim probes.is_chronological(result)

  ordered = readings.sorted_by(reading => reading.at)
  proof runs_are_chronological(ordered)
  ordered.chunks_by(reading => reading.at).map(same_time => probes.average(same_time))
}
