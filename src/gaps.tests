import ./helpers { probe_through, with_gap }

test "a gap splits the record" {
  probe = with_gap(probe_through([(0, 20.0), (5, 20.0)]), 1, 3)
  expect stretches(probe.readings).map(stretch => stretch.size) == [7, 13]
}
