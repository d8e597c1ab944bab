import ./targets { Target }

fn thicknesses(depths: [Depth], roots: Depth) -> List<Int> {
  List.filled_by(depths.size, index => Int(thickness(depths, index, roots)))
}

test "slices meet halfway between probes, and fill the root zone" {
  expect thicknesses([10, 25, 40, 60], 60) == [175, 150, 175, 100]
  expect thicknesses([30], 50) == [500]
  expect thicknesses([1, 65_535], 65_535) == [327_680, 327_670]
}

// It's 10 cm thick, so a point is a millimeter.
fn slice_at(moisture: Moisture?, full: Moisture? = 30) -> SoilSlice {
  target = full.map(level => Target { moisture: level, is_given: true })
  levels = Targets { full: target, thirsty: none }
  SoilSlice { depth: 10, thickness: 100, moisture, levels, daily_use: none }
}

test "rooms are added before they're rounded down" {
  expect total_room([slice_at(29.05), slice_at(28.95)]) == 2
  expect total_room([slice_at(29.05), slice_at(28.96)]) == 1
}

test "a slice that's past full takes away from the total, which stops at 0" {
  expect total_room([slice_at(25), slice_at(33)]) == 2
  expect total_room([slice_at(29), slice_at(33)]) == 0
}

test "a slice needs a moisture and a full level to have a room" {
  unknown = [slice_at(none), slice_at(20, full: none)]
  expect total_room(unknown) is none
  expect total_room(unknown + [slice_at(27)]) == 3
}

test "a run time is the nearest quarter hour to the whole millimeters, and halfway goes up" {
  room_for_14_9 = [slice_at(15.1)]
  expect run_time(room_for_14_9, 2) == 28
  expect run_time(room_for_14_9, 3.2) == 18
  expect run_time(room_for_14_9, 3.21) == 17
}

// At 3.2 mm an hour, 18 quarter hours put on 14.4 mm.
test "a run time may fill the slices exactly, and is rounded down if it would overfill them" {
  expect run_time([slice_at(15.6)], 3.2) == 18
  expect run_time([slice_at(15.61)], 3.2) == 17
  expect run_time([slice_at(15), slice_at(30.61)], 3.2) == 17
  expect run_time([slice_at(5)], 100) == 1
  expect run_time([slice_at(5.01)], 100) == 0
}

test "an amount of 0 takes no time, and without an amount there's no run time" {
  rate: Rate = each(0.01, 2.5, 100)
  expect run_time([slice_at(each(29.01, 30, 33))], rate) == 0
  expect run_time([slice_at(none), slice_at(20, full: none)], rate) is none
  expect run_time([], rate) is none
}

test "the deepest, driest root zone has a run time at the lowest rate" {
  expect run_time([SoilSlice { ..slice_at(0, full: 100), thickness: 655_350 }], 0.01) == 262_140_000
}

// It's thirsty at 22%.
fn slice_using(moisture: Moisture?, daily_use: DailyUse?, thickness: Thickness = 100) -> SoilSlice {
  levels = Targets { full: none, thirsty: Target { moisture: 22, is_given: true } }
  SoilSlice { depth: 10, thickness, moisture, levels, daily_use }
}

test "a slice that's thirsty is due now, whatever its use" {
  expect slice_using(each(22, 21), each(none, -1, 0, 1)).due() == :in_days(0)
}

test "the days until a slice is due are rounded down, and go up to 14" {
  expect slice_using(22.99, 1).due() == :in_days(0)
  expect slice_using(22.3, 0.1).due() == :in_days(3)
  expect slice_using(36.99, 1).due() == :in_days(14)
  expect slice_using(37, 1).due() == :not_soon
}

test "a slice isn't due without a use above 0, a moisture and a thirsty level" {
  expect slice_using(22.01, each(0, -1)).due() == :not_soon
  expect slice_using(22.01, none).due() == :unknown
  expect slice_using(none, 1).due() is none
  expect slice_at(20).due() is none
}

test "watering is due on the first day that half of the thickness is" {
  expect next_watering([slice_using(30, 1), slice_using(24, 1)]) == :in_days(2)
  expect next_watering([slice_using(30, 1, thickness: 105), slice_using(24, 1)]) == :in_days(8)
  expect next_watering([slice_using(36, 1), slice_using(30, none)]) == :in_days(14)
}

test "slices that aren't counted, or have no thirsty level, don't hold it back" {
  expect next_watering([
    slice_using(24, 1),
    slice_using(none, 1, thickness: 500),
    slice_at(30),
    slice_at(30),
  ]) == :in_days(2)
}

test "if half is never due, there's no need only if every use is measured" {
  expect next_watering([slice_using(22, 1), slice_using(40, 1), slice_using(30, 0)]) == :not_soon
  expect next_watering([slice_using(22, 1), slice_using(40, 1), slice_using(30, none)]) == :unknown
  expect next_watering([slice_at(20)]) == :unknown
}
