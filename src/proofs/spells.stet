// Lemmas for the claims in spells.stet.
part of spells

proof fn filter_is_chronological(readings: [Reading], keep: fn(Reading) -> Bool) {
  require probes.is_chronological(readings)
  claim probes.is_chronological(readings.filter(keep))
}

proof fn dark_readings_by_number(readings: [Reading], number: Int) {
  spec dark = readings.filter(reading => is_dark(reading.at))
  claim identical(
    dark.filter(reading => night_number(reading.at) == number),
    readings_of_night(readings, number),
  )

  if readings.last() is some(last) {
    earlier = readings[..readings.size - 1]
    dark_readings_by_number(earlier, number)
    prove (is_dark(last.at) and night_number(last.at) == number) == is_in_night(last.at, number)
  }
}

// In time order, a night's readings are all next to each other.
proof fn runs_are_whole_nights(dark: [Reading]) {
  require probes.is_chronological(dark)
  decreases dark.size

  spec runs = dark.chunks_by(reading => night_number(reading.at))
  claim every run in runs {
    identical(run, dark.filter(reading => night_number(reading.at) == night_number(run[0].at)))
  }

  if dark.size > 0 {
    (head, rest) = (dark[..runs[0].size], dark[runs[0].size..])
    number = night_number(dark[0].at)
    runs_are_whole_nights(rest)
    prove identical(runs, [head] + rest.chunks_by(reading => night_number(reading.at)))
    prove identical(dark, head + rest)
    prove every reading in head { night_number(reading.at) == number }
    prove rest.size == 0 or night_number(rest[0].at) > number
    prove every reading in rest { night_number(reading.at) > number }
    prove identical(head, dark.filter(reading => night_number(reading.at) == number))
    prove every run in rest.chunks_by(reading => night_number(reading.at)) {
      identical(run, dark.filter(reading => night_number(reading.at) == night_number(run[0].at)))
    } by {
      prove night_number(run[0].at) > number
      filter_none(head, reading => night_number(reading.at) == night_number(run[0].at))
      filter_join(head, rest, reading => night_number(reading.at) == night_number(run[0].at))
    }
  }
}

pub spec fn Spell.keeps_to(self, readings: [Reading]) -> Bool {
  (every night in @nights {
    probes.spans(readings, night.mean.moisture) and probes.spans(readings, night.last)
  })
    and every day in @days {
      probes.spans(readings, day.start)
        and probes.spans(readings, day.end)
        and probes.falls_by(readings, day.uptake)
    }
}

pub proof fn spell_keeps_to_its_readings(spell: Spell, readings: [Reading], log: [Watering]) {
  require spell.is_measured_from(readings, log)
  claim spell.keeps_to(readings)

  prove every night in spell.nights {
    probes.spans(readings_of_night(readings, night.number), night.mean.moisture)
  } by {
    probes.mean_is_spanned(night.mean.moisture, readings_of_night(readings, night.number))
  }
}
