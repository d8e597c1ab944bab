// How a probe's readings bend from one to the next, which both measures of noise go by.
import ./probes { Reading }

// How the moisture moves into a reading and out of it, in hundredths of a point.
pub data Bend { into: Int, out: Int }

// The reading can't be the first or the last.
pub fn Bend.at(readings: [Reading], index: Size) -> Bend {
  Bend {
    into: (readings[index].moisture - readings[index - 1].moisture).units,
    out: (readings[index + 1].moisture - readings[index].moisture).units,
  }
}

// This is 0 for steady drying or wetting.
pub fn Bend.size(self) -> Int { (@out - @into).abs() }
pub fn Bend.jump(self) -> Int { max(@into.abs(), @out.abs()) }
pub fn Bend.is_turn(self) -> Bool { @into * @out < 0 }
