// Tells when a probe was recording, and where its record has gaps.
import ./probes { Probe, Reading }

// Readings that are further apart than this have a gap in the record between them.
pub const longest_interval = 90m

pub spec fn has_no_gap(readings: [Reading]) -> Bool {
  every index in 1..readings.size { readings[index].at - readings[index - 1].at <= 90m }
}

// Splits the readings at each gap.
pub fn stretches(readings: [Reading]) -> List<[Reading]> {
  claim identical(result.flat_map(stretch => stretch), readings)
  claim every stretch in result { has_no_gap(stretch) }

  var found = List<[Reading]>(), first = 0
  for end in 1..=readings.size {
    invariant 0 <= first < end and identical(found.flat_map(stretch => stretch), readings[..first])
    invariant every stretch in found { has_no_gap(stretch) }
    invariant end > readings.size or has_no_gap(readings[first..end])

    if end == readings.size or readings[end].at - readings[end - 1].at > longest_interval {
      found.push(readings[first..end])
      first = end
    }
  }

  found
}

// Water that arrives in a gap this short is still there at the end of it.
const brief_gap = 6h

// There's a reading at or beyond each of the times, and no gap of over 6 hours reaches between
// them.
pub spec fn covers(probe: Probe, from: Moment, until: Moment) -> Bool {
  from < until
    and (any reading in probe.readings { reading.at <= from })
    and (any reading in probe.readings { reading.at >= until })
    and every index in 1..probe.readings.size {
      (before, after) = (probe.readings[index - 1].at, probe.readings[index].at)
      if before < until and from < after { after - before <= 6h }
    }
}

// Returns true if the probe would have seen water that came between the two times.
pub fn was_recording(probe: Probe, from: Moment, until: Moment) -> Bool {
  claim if probes.is_chronological(probe.readings) and from < until {
    result == covers(probe, from, until)
  }

  readings = probe.readings[..]
  next = readings.partition_point(reading => reading.at <= from)
  if next == 0 { return false }
  for index in next..readings.size {
    if readings[index].at - readings[index - 1].at > brief_gap { return false }
    if readings[index].at >= until { return true }
  }

  false
}
