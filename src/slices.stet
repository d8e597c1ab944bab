// The slice of soil that a probe stands for, how much water it has room for, and when it's due.
import ./probes { Depth, Moisture }
import ./targets { Targets }
import ./usage { DailyUse }

// Advice looks this many days ahead.
pub const horizon = 14

// Millimeters of water. Four places hold a slice's room exactly.
pub type Room = Decimal(4)

// Millimeters of soil, since halfway between two probes may not be a whole centimeter.
pub type Thickness = Int where 0 < it <= 655_350

// A slice has no moisture if its probe has no recent reading, and then it isn't counted.
pub data SoilSlice {
  depth: Depth,
  thickness: Thickness,
  moisture: Moisture?,
  levels: Targets,
  daily_use: DailyUse?,
}

pub type Due = in_days(Int) | not_soon | unknown

// A slice reaches halfway to each neighbor, or else to the surface or the root depth.
pub fn thickness(depths: [Depth], index: Size, roots: Depth) -> Thickness {
  depth = Int(depths[index])
  top = if index == 0 { 0 } else { 5 * (depths[index - 1] + depth) }
  bottom = if index == depths.size - 1 { 10 * Int(roots) } else { 5 * (depth + depths[index + 1]) }
  bottom - top
}

// It's negative if the slice is wetter than full.
pub fn SoilSlice.room(self) -> Room? {
  // A hundredth of a point is a ten-thousandth of the soil.
  Room.units(((try @levels.full).moisture - (try @moisture)).units * @thickness)
}

// Returns the whole millimeters that the slices can take together, or none if no room is known.
pub fn total_room(slices: [SoilSlice]) -> Int? {
  rooms = slices.filter_map(slice => slice.room())
  if rooms.is_empty() { none } else { max(rooms.sum(room => room).to_int(:floor), 0) }
}

// Returns none unless the slice is counted, and has a thirsty level.
pub fn SoilSlice.due(self) -> Due? {
  spare = (try @moisture) - (try @levels.thirsty).moisture
  if spare <= 0 { return :in_days(0) }
  daily_use = @daily_use else return :unknown
  if daily_use <= 0 { return :not_soon }
  days = 10 * spare.units / daily_use.units
  if days > horizon { :not_soon } else { :in_days(days) }
}

// Goes by the counted slices that have a thirsty level.
pub fn next_watering(slices: [SoilSlice]) -> Due {
  whole = slices.sum(slice => if slice.due() is none { 0 } else { Int(slice.thickness) })
  if whole == 0 { return :unknown }
  for days in 0..=horizon {
    due = slices.sum(slice => if slice.is_due_within(days) { Int(slice.thickness) } else { 0 })
    if 2 * due >= whole { return :in_days(days) }
  }

  if slices.any(slice => slice.due() == :unknown) { :unknown } else { :not_soon }
}

fn SoilSlice.is_due_within(self, days: Int) -> Bool {
  @due() is some(:in_days(own)) and own <= days
}
