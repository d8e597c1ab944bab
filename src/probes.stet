// The probes' readings, and the file that they come from: a time column, and a column for each
// depth.
part proofs/probes

import ./sheet { Sheet }

// Percentage points of water by volume.
pub type Points = Decimal(2)
pub type Moisture = Points where 0 <= it <= 100

// Centimeters below the surface.
pub type Depth = u16 where it >= 1

pub fn is_below_roots(depth: Depth, roots: Depth) -> Bool { depth > roots }

pub data Reading { at: Moment, moisture: Moisture }

// The readings are in time order, and no two have the same time.
pub data Probe { depth: Depth, readings: List<Reading> }

pub spec fn is_chronological(readings: [Reading]) -> Bool {
  every later in 0..readings.size {
    every earlier in 0..later { readings[earlier].at < readings[later].at }
  }
}

pub spec fn spans(readings: [Reading], level: Moisture) -> Bool {
  (any low in readings { low.moisture <= level })
    and any high in readings { level <= high.moisture }
}

pub spec fn falls_by(readings: [Reading], amount: Points) -> Bool {
  any high in readings {
    any low in readings { high.at < low.at and high.moisture - low.moisture >= amount }
  }
}

// The probes go from the shallowest to the deepest, and no two have the same depth.
pub spec fn is_stack(probes: [Probe]) -> Bool {
  (every probe in probes { is_chronological(probe.readings) }) and every lower in 0..probes.size {
    every upper in 0..lower { probes[upper].depth < probes[lower].depth }
  }
}

pub fn parse(text: Str) -> List<Probe> {
  claim if succeeds { is_stack(result) }

  var file = Sheet(text)
  file.require_column("time")
  headings = file.headings().filter(heading => heading != "time")
  var probes = empty_probes(file, headings), scale = Scale.unknown
  while file.next_row() {
    at = file.time_in("time")
    for column, heading in headings {
      if scale != :percentages { scale = scale_of(file.cell(heading)) else scale }
      if moisture_in(file, heading) is some(moisture) {
        probes[column].readings.push(Reading { at, moisture })
      }
    }
  }

  if scale == :fractions {
    fail file.mistake(
      "the moistures are all under 1, so they look like fractions, and must be percentages"
    )
  }

  if probes.all(probe => probe.readings.is_empty()) { fail file.mistake("there are no readings") }
  for edit probe in probes { probe.readings = in_time_order(probe.readings) }
  probes.sort_by(probe => probe.depth)
  probes
}

type Scale = unknown | fractions | percentages

// This goes by the number as it's written, since 0.996 is rounded to 1 when it's read.
fn scale_of(cell: Str) -> Scale? {
  number = try cell.to_float()
  if number >= 1.0 { :percentages } else if number > 0.0 { :fractions } else { none }
}

spec fn have_distinct_depths(probes: [Probe]) -> Bool {
  every j in 0..probes.size {
    every i in 0..j { probes[i].depth != probes[j].depth }
  }
}

fn empty_probes(file: Sheet, headings: [Text]) -> List<Probe> {
  claim if succeeds { have_distinct_depths(result) }

  var probes = List<Probe>()
  for heading in headings {
    depth = parse_depth(heading)
      else fail file.mistake("the heading '{heading}' isn't a depth such as 30 or 30cm")
    if probes.any(probe => probe.depth == depth) {
      fail file.mistake("two columns are at {depth} cm")
    }

    probes.push(Probe { depth, readings: [] })
  }

  probes
}

pub fn parse_depth(heading: Str) -> Depth? {
  Depth.of(try heading.trim_suffix("cm").trim().to_int())
}

// Returns none where the logger missed a reading.
fn moisture_in(file: Sheet, heading: Str) -> Moisture? {
  cell = file.cell(heading)
  if cell.lower_ascii() is "" | "na" | "nan" { return none }
  moisture =
    parse_moisture(cell) else fail file.mistake("'{cell}' isn't a moisture from 0 to 100 percent")

  // Only an unplugged probe reads 0, and plugging it back in mustn't look like water.
  if moisture == 0 { none } else { moisture }
}

pub fn parse_moisture(cell: Str) -> Moisture? {
  Moisture.of(try Points.from_float(try cell.to_float(), :half_even))
}

// Readings with the same time are averaged. They come from downloads that overlap, and from the
// hour that's repeated when the clocks go back.
fn in_time_order(readings: [Reading]) -> List<Reading> {
  claim is_chronological(result)

  ordered = readings.sorted_by(reading => reading.at)
  proof runs_are_chronological(ordered)
  ordered.chunks_by(reading => reading.at).map(same_time => average(same_time))
}

// It's rounded to the nearest hundredth.
pub spec fn is_mean(moisture: Moisture, readings: [Reading]) -> Bool {
  excess = moisture.units * readings.size - readings.sum(reading => reading.moisture.units)
  0 - readings.size <= 2 * excess <= readings.size
}

// Returns the mean moisture, at the mean time.
pub fn average(readings: [Reading]) -> Reading {
  require not readings.is_empty()
  claim is_mean(result.moisture, readings)
  spec last = readings[readings.size - 1].at
  claim if every reading in readings { readings[0].at <= reading.at <= last } {
    readings[0].at <= result.at <= last
  }

  first = readings[0].at
  offset = readings.sum(reading => (reading.at - first).ms()) / readings.size
  total = Points.units(readings.sum(reading => reading.moisture.units))
  Reading { at: first + Duration.from_ms(offset), moisture: total.div(readings.size, :half_even) }
}

// Readings that are further apart than this have a gap in the record between them.
pub const longest_interval = 90m

pub spec fn has_no_gap(readings: [Reading]) -> Bool {
  every index in 1..readings.size { readings[index].at - readings[index - 1].at <= 90m }
}

// Splits the readings at each gap.
pub fn stretches(readings: [Reading]) -> List<[Reading]> {
  claim identical(result.flat_map(stretch => stretch), readings)
  claim every stretch in result { has_no_gap(stretch) }

  var found = List<[Reading]>(), first = 0
  for end in 1..=readings.size {
    invariant 0 <= first < end and identical(found.flat_map(stretch => stretch), readings[..first])
    invariant every stretch in found { has_no_gap(stretch) }
    invariant end > readings.size or has_no_gap(readings[first..end])

    if end == readings.size or readings[end].at - readings[end - 1].at > longest_interval {
      found.push(readings[first..end])
      first = end
    }
  }

  found
}

// Replaces each reading with the median of those around it. That removes a brief glitch, and leaves
// a real step where it was.
pub fn Probe.without_spikes(self) -> Probe {
  claim result.is_smoothed_from(self)

  spec pieces = stretches(@readings)
  var readings = List<Reading>()
  for index, stretch in stretches(@readings) {
    invariant have_same_times(readings, pieces[..index].flat_map(piece => piece))
    invariant invents_no_value(readings, pieces[..index].flat_map(piece => piece))
    invariant invents_no_gain(readings, pieces[..index].flat_map(piece => piece))

    readings.append(smoothed(stretch))
  }

  Probe { depth: @depth, readings }
}

pub spec fn Probe.is_smoothed_from(self, recorded: Probe) -> Bool {
  @depth == recorded.depth
    and have_same_times(@readings, recorded.readings)
    and invents_no_value(@readings, recorded.readings)
    and invents_no_gain(@readings, recorded.readings)
}

spec fn have_same_times(these: [Reading], those: [Reading]) -> Bool {
  these.size == those.size and every index, reading in these { reading.at == those[index].at }
}

// Each smooth value was recorded, at most 8 readings away.
spec fn invents_no_value(smooth: [Reading], recorded: [Reading]) -> Bool {
  every index, reading in smooth {
    any source in 0..recorded.size {
      index - 8 <= source <= index + 8 and recorded[source].moisture == reading.moisture
    }
  }
}

// Wherever the smooth trace gains, the recorded one gains at least as much.
spec fn invents_no_gain(smooth: [Reading], recorded: [Reading]) -> Bool {
  every last in 0..smooth.size {
    every first in 0..last {
      if smooth[first].moisture < smooth[last].moisture {
        gains_near(recorded, first, last, smooth[last].moisture - smooth[first].moisture)
      }
    }
  }
}

// The readings gain this much between two positions, give or take 8.
pub spec fn gains_near(readings: [Reading], first: Int, last: Int, amount: Points) -> Bool {
  any high in 0..readings.size {
    any low in 0..high {
      first - 8 <= low
        and high <= last + 8
        and readings[high].moisture - readings[low].moisture >= amount
    }
  }
}

fn smoothed(stretch: [Reading]) -> List<Reading> {
  claim have_same_times(result, stretch)
  claim invents_no_value(result, stretch)
  claim invents_no_gain(result, stretch)

  last = stretch.size - 1
  (first_middle, last_middle) = (longest_glitch(stretch, 0), last - longest_glitch(stretch, last))
  List.filled_by(stretch.size, index => {
    middle = index.clamp(first_middle, last_middle)
    reach = min(longest_glitch(stretch, middle), min(middle, last - middle))
    Reading { ..stretch[index], moisture: median_around(stretch, middle, reach) }
  })
}

fn median_around(readings: [Reading], middle: Int, reach: Int) -> Moisture {
  claim any index in middle - reach..middle + reach + 1 { readings[index].moisture == result }
  claim any index in middle - reach..middle + 1 { readings[index].moisture <= result }
  claim any index in middle..middle + reach + 1 { readings[index].moisture >= result }

  var nearby = readings[middle - reach..middle + reach + 1].map(reading => reading.moisture)
  spec unsorted = nearby
  nearby.sort()
  proof each_half_reaches_median(unsorted, nearby, reach)
  nearby[reach]
}

// Counts about 20 minutes' worth of the readings near this one: from one to four, if there are
// enough to outvote them.
fn longest_glitch(stretch: [Reading], index: Int) -> Int {
  claim 0 <= result <= 4 and (result == 0 or 2 * result < stretch.size)

  if stretch.size < 3 { return 0 }
  interval = usual_interval(stretch.first_items(max(index + 5, 9)).last_items(9))
  count = (20m + interval / 2).ms() / interval.ms()
  min(count.clamp(1, 4), (stretch.size - 1) / 2)
}

// This is the median, so that a missed reading or an extra one doesn't change it.
fn usual_interval(readings: [Reading]) -> Duration {
  var intervals = List.filled_by(readings.size - 1, i => readings[i + 1].at - readings[i].at)
  intervals.sort()
  (intervals[(intervals.size - 1) / 2] + intervals[intervals.size / 2]) / 2
}

pub spec fn Probe.is_latest(self, reading: Reading, until: Moment) -> Bool {
  @readings.has(reading)
    and reading.at <= until
    and every other in @readings { not (reading.at < other.at <= until) }
}

// Returns the latest reading up to that time, unless it's older than `longest_age` by then.
pub fn Probe.latest_reading(self, until: Moment, longest_age: Duration) -> Reading? {
  claim if is_chronological(@readings) and result is some(found) {
    @is_latest(found, until) and until - found.at <= longest_age
  }

  claim if is_chronological(@readings) and result is none {
    every reading in @readings { reading.at > until or until - reading.at > longest_age }
  }

  latest = try @readings.last_where(reading => reading.at <= until)
  if until - latest.at <= longest_age { latest } else { none }
}

// Water that arrives in a gap this short is still there at the end of it.
const brief_gap = 6h

// There's a reading at or beyond each of the times, and no gap of over 6 hours reaches between
// them.
pub spec fn Probe.covers(self, from: Moment, until: Moment) -> Bool {
  from < until
    and (any reading in @readings { reading.at <= from })
    and (any reading in @readings { reading.at >= until })
    and every index in 1..@readings.size {
      (before, after) = (@readings[index - 1].at, @readings[index].at)
      if before < until and from < after { after - before <= 6h }
    }
}

// Returns true if the probe would have seen water that came between the two times.
pub fn Probe.was_recording(self, from: Moment, until: Moment) -> Bool {
  claim if is_chronological(@readings) and from < until { result == @covers(from, until) }

  next = @readings.partition_point(reading => reading.at <= from)
  if next == 0 { return false }
  for index in next..@readings.size {
    if @readings[index].at - @readings[index - 1].at > brief_gap { return false }
    if @readings[index].at >= until { return true }
  }

  false
}
