import ./targets { Target }

fn thicknesses(depths: [Depth], roots: Depth) -> List<Int> {
  List.filled_by(depths.size, index => Int(thickness(depths, index, roots)))
}

test "slices meet halfway between probes, and fill the root zone" {
  expect thicknesses([10, 25, 40, 60], 60) == [175, 150, 175, 100]
  expect thicknesses([30], 50) == [500]
  expect thicknesses([1, 65_535], 65_535) == [327_680, 327_670]
}

// It's 10 cm thick, so a point is a millimeter.
fn slice_at(moisture: Moisture?, full: Moisture? = 30) -> SoilSlice {
  target = full.map(level => Target { moisture: level, is_given: true })
  levels = Targets { full: target, thirsty: none }
  SoilSlice { depth: 10, thickness: 100, moisture, levels }
}

test "rooms are added before they're rounded down" {
  expect total_room([slice_at(29.05), slice_at(28.95)]) == 2
  expect total_room([slice_at(29.05), slice_at(28.96)]) == 1
}

test "a slice that's past full takes away from the total, which stops at 0" {
  expect total_room([slice_at(25), slice_at(33)]) == 2
  expect total_room([slice_at(29), slice_at(33)]) == 0
}

test "a slice needs a moisture and a full level to have a room" {
  unknown = [slice_at(none), slice_at(20, full: none)]
  expect total_room(unknown) is none
  expect total_room(unknown + [slice_at(27)]) == 3
}
