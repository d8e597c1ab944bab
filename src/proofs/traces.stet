// Lemmas for the claims in traces.stet.
part of traces

// More than half of the values are at most the median, so they can't all come after the middle one.
// Likewise, those that are at least the median can't all come before it.
proof fn each_half_reaches_median(values: [Moisture], ordered: [Moisture], middle: Int) {
  require middle >= 0,
    values.size == 2 * middle + 1,
    ordered.size == values.size,
    is_permutation(ordered, values)
  require every j in 0..ordered.size {
    every i in 0..j { ordered[i] <= ordered[j] }
  }

  spec median = ordered[middle]
  claim any index in 0..middle + 1 { values[index] <= median }
  claim any index in middle..values.size { values[index] >= median }

  prove values[..middle + 1].count(value => value <= median) > 0
  prove values[middle..].count(value => value >= median) > 0
}
