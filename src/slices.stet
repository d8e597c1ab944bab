// The slice of soil that a probe stands for, how much water it has room for, and when it's due.
import ./probes { Depth, Moisture }
import ./targets { Targets }
import ./usage { DailyUse }

// Advice looks this many days ahead.
pub const horizon = 14

// Millimeters of water. Four places hold a slice's room exactly.
pub type Room = Decimal(4)

// The millimeters of water that the irrigation system puts on in an hour.
pub type Rate = Decimal(2) where 0 < it <= 100

// Millimeters of soil, since halfway between two probes may not be a whole centimeter.
pub type Thickness = Int where 0 < it <= 655_350

// A slice has no moisture if its probe has no recent reading, and then it isn't counted.
pub data SoilSlice {
  depth: Depth,
  thickness: Thickness,
  moisture: Moisture?,
  levels: Targets,
  daily_use: DailyUse?,
}

pub type Due = in_days(Int) | not_soon | unknown

// Where this slice starts and the one above it ends, in millimeters below the surface.
pub spec fn boundary(depths: [Depth], index: Int, roots: Depth) -> Int {
  if index <= 0 { return 0 }
  if index >= depths.size { return 10 * Int(roots) }
  (10 * Int(depths[index - 1]) + 10 * Int(depths[index])) / 2
}

// A slice reaches halfway to each neighbor, or else to the surface or the root depth.
pub fn thickness(depths: [Depth], index: Size, roots: Depth) -> Thickness {
  claim result == boundary(depths, index + 1, roots) - boundary(depths, index, roots)

  depth = Int(depths[index])
  top = if index == 0 { 0 } else { 5 * (depths[index - 1] + depth) }
  bottom = if index == depths.size - 1 { 10 * Int(roots) } else { 5 * (depth + depths[index + 1]) }
  bottom - top
}

spec fn SoilSlice.has_room(self) -> Bool { @moisture is not none and @levels.full is not none }

// The water that a slice holds at a moisture, in ten-thousandths of a millimeter.
spec fn SoilSlice.water_at(self, moisture: Moisture?) -> Int {
  if @has_room() and moisture is some(known) { known.units * @thickness } else { 0 }
}

// With this many millimeters more, the slices whose room is known are past full, taken together.
spec fn overfills(slices: [SoilSlice], amount: Int) -> Bool {
  slices.sum(slice => slice.water_at(slice.moisture)) + 10_000 * amount
    > slices.sum(slice => slice.water_at(slice.levels.full?.moisture))
}

// It's negative if the slice is wetter than full.
pub fn SoilSlice.room(self) -> Room? {
  // A hundredth of a point is a ten-thousandth of the soil.
  Room.units(((try @levels.full).moisture - (try @moisture)).units * @thickness)
}

// Returns the whole millimeters that the slices can take together, or none if no room is known.
pub fn total_room(slices: [SoilSlice]) -> Int? {
  claim (result is not none) == any slice in slices { slice.has_room() }

  // Following the advice never overfills the soil, and a millimeter more would.
  claim if result is some(amount) {
    amount >= 0 and (amount == 0 or not overfills(slices, amount)) and overfills(slices, amount + 1)
  }

  (try exact_room(slices)).to_int(:floor)
}

fn exact_room(slices: [SoilSlice]) -> Room? {
  rooms = slices.filter_map(slice => slice.room())
  if rooms.is_empty() { none } else { max(rooms.sum(room => room), 0) }
}

// A run of this many quarter hours leaves the slices whose room is known past full, taken together.
spec fn run_overfills(slices: [SoilSlice], quarters: Int, rate: Rate) -> Bool {
  4 * slices.sum(slice => slice.water_at(slice.moisture)) + 100 * rate.units * quarters
    > 4 * slices.sum(slice => slice.water_at(slice.levels.full?.moisture))
}

// No other number of quarter hours is nearer to the time that the amount takes, and a tie goes up.
spec fn is_nearest(quarters: Int, amount: Int, rate: Rate) -> Bool {
  (2 * quarters - 1) * rate.units <= 800 * amount < (2 * quarters + 1) * rate.units
}

// Returns how many quarter hours to run the water for, or none if there's no amount.
pub fn run_time(slices: [SoilSlice], rate: Rate) -> Int? {
  claim (result is none) == (total_room(slices) is none)

  // Running the water for that long never overfills the soil.
  claim if result is some(quarters) {
    quarters == 0 or (quarters > 0 and not run_overfills(slices, quarters, rate))
  }

  // It's the nearest to the amount, or else one less because the nearest would overfill.
  claim if result is some(quarters) and total_room(slices) is some(amount) {
    is_nearest(quarters, amount, rate)
      or (is_nearest(quarters + 1, amount, rate) and run_overfills(slices, quarters + 1, rate))
  }

  amount = try total_room(slices)
  nearest = amount.mul_div(400, rate.units, :half_up) else panic("a root zone holds under 1 km")
  per_quarter = Room.units(25 * rate.units)
  most_that_fit = (try exact_room(slices)).units / per_quarter.units
  min(nearest, most_that_fit)
}

spec fn SoilSlice.can_thirst(self) -> Bool { @moisture is not none and @levels.thirsty is not none }

// It's thirsty already, or at its daily use it will be past thirsty a day after this many from now.
spec fn SoilSlice.thirsts_within(self, days: Int) -> Bool {
  @moisture is some(moisture)
    and @levels.thirsty is some(thirsty)
    and (moisture <= thirsty.moisture
      or (@daily_use is some(use)
        and 10 * moisture.units - (days + 1) * use.units < 10 * thirsty.moisture.units))
}

spec fn SoilSlice.lacks_use(self) -> Bool {
  @can_thirst() and @daily_use is none and not @thirsts_within(0)
}

// Returns none unless the slice is counted, and has a thirsty level.
pub fn SoilSlice.due(self) -> Due? {
  claim (result is not none) == @can_thirst()
  claim (result == :unknown) == @lacks_use()
  claim if result is some(:in_days(days)) { 0 <= days <= 14 }
  claim every days in 0..=14 {
    @thirsts_within(days) == (result is some(:in_days(first)) and first <= days)
  }

  spare = (try @moisture) - (try @levels.thirsty).moisture
  if spare <= 0 { return :in_days(0) }
  daily_use = @daily_use else return :unknown
  if daily_use <= 0 { return :not_soon }
  days = 10 * spare.units / daily_use.units
  if days > horizon { :not_soon } else { :in_days(days) }
}

spec fn is_half_due(slices: [SoilSlice], days: Int) -> Bool {
  due = slices.sum(slice => if slice.thirsts_within(days) { Int(slice.thickness) } else { 0 })
  whole = slices.sum(slice => if slice.can_thirst() { Int(slice.thickness) } else { 0 })
  whole > 0 and 2 * due >= whole
}

// Goes by the counted slices that have a thirsty level.
pub fn next_watering(slices: [SoilSlice]) -> Due {
  // The day is the first when half of their thickness is due, and none within 14 is missed.
  claim if result is :in_days(days) { 0 <= days <= 14 and is_half_due(slices, days) }
  claim every days in 0..=14 {
    if is_half_due(slices, days) { result is :in_days(first) and first <= days }
  }

  // Missing data is never taken to mean that there's no need to water.
  claim if result is not :in_days(_) {
    (result == :not_soon)
      == ((any slice in slices { slice.can_thirst() })
        and every slice in slices { not slice.lacks_use() })
  }

  whole = slices.sum(slice => if slice.due() is none { 0 } else { Int(slice.thickness) })
  if whole == 0 { return :unknown }
  for days in 0..=horizon {
    due = slices.sum(slice => if slice.is_due_within(days) { Int(slice.thickness) } else { 0 })
    if 2 * due >= whole { return :in_days(days) }
  }

  if slices.any(slice => slice.due() == :unknown) { :unknown } else { :not_soon }
}

fn SoilSlice.is_due_within(self, days: Int) -> Bool {
  @due() is some(:in_days(own)) and own <= days
}
