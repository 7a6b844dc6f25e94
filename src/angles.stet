// Angles are whole hundredths of a degree, so that comparing the sun with a horizon is exact.

export const right_angle = 9_000
export const full_turn = 36_000

pub fn from_radians(radians: F64) -> F64 { radians.to_degrees() * 100.0 }

// Returns the angle of a rise over `count` lengths, rounded up, or none if it isn't between level
// and overhead.
pub fn of_slope(rise: Int, count: Int, length: F64) -> Int? {
  from_radians((F64(rise) / (F64(count) * length)).atan()).ceil().to_int(0, right_angle)
}
