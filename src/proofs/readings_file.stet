// Lemmas for the claims in readings_file.stet.
part of readings_file

// Each run of sorted readings has one time, and that's later than the times of the runs before it.
proof fn runs_are_chronological(ordered: [Reading]) {
  require every j in 0..ordered.size {
    every i in 0..j { ordered[i].at <= ordered[j].at }
  }

  decreases ordered.size

  spec runs = ordered.chunks_by(reading => reading.at)
  claim every run in runs {
    every reading in run { reading.at == run[0].at }
  }

  claim every run in runs { ordered[0].at <= run[0].at }
  claim every j in 0..runs.size {
    every i in 0..j { runs[i][0].at < runs[j][0].at }
  }

  if ordered.size > 0 {
    rest = ordered[runs[0].size..]
    runs_are_chronological(rest)
  }
}
