// Angles are whole hundredths of a degree, so that comparing the sun with a horizon is exact.

export const right_angle = 9_000
export const full_turn = 36_000

pub fn from_radians(radians: F64) -> F64 { radians.to_degrees() * 100.0 }
