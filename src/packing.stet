// Stores a horizon in two bytes, since one is kept for every cell and direction.

import ./angles { right_angle }

// What a cell sees in one direction.
pub data Horizon {
  // How far the skyline is above level, in hundredths of a degree, rounded up.
  angle: u16,
  // The sight line touches a missing cell, or leaves the map within the edge margin. So the true
  // skyline may be higher.
  is_uncertain: Bool,
}

// It's the angle times `angle_unit`, plus either of the marks below. The angle has the high bits,
// so the greater of two has the higher angle.
pub type Packed = u16

const line_mark: u16 = 0b01   // The horizon is uncertain.
const wedge_mark: u16 = 0b10  // The wedge between this direction and the next has a hole.
const both_marks = line_mark | wedge_mark
const angle_unit: u16 = 0b100

// Claims read one by these, which share nothing with the code.
pub spec fn angle_in(packed: Packed) -> Int { packed / 4 }
pub spec fn is_marked(packed: Packed) -> Bool { packed % 2 == 1 }
pub spec fn is_wedge_marked(packed: Packed) -> Bool { packed % 4 >= 2 }

pub fn pack(angle: Int, is_uncertain: Bool, wedge_has_hole: Bool) -> Packed {
  require 0 <= angle <= right_angle

  u16(angle * angle_unit + Int(wedge_has_hole) * wedge_mark + Int(is_uncertain) * line_mark)
}

pub fn unpack(packed: Packed) -> Horizon {
  claim result.angle == angle_in(packed) and result.is_uncertain == is_marked(packed)

  Horizon { angle: packed / angle_unit, is_uncertain: (packed & line_mark) != 0 }
}

// Keeps a horizon's marks, and takes the other's angle if that's higher.
pub fn raised(packed: Packed, other: Packed) -> Packed {
  max(packed, other) / angle_unit * angle_unit + (packed & both_marks)
}

// The horizon that holds for a sun, given those in the nearest direction on each side of it. The
// marks are joined as bits, since this runs for every cell and sun.
pub fn toward_sun(before: Packed, after: Packed, is_in_wedge: Bool) -> Horizon {
  claim result.angle == max(angle_in(before), angle_in(after))
  claim result.is_uncertain
    == (is_marked(before) or is_marked(after) or (is_in_wedge and is_wedge_marked(before)))

  marks_before = if is_in_wedge { both_marks } else { line_mark }
  marks = (before & marks_before) | (after & line_mark)
  Horizon { angle: max(before, after) / angle_unit, is_uncertain: marks != 0 }
}
