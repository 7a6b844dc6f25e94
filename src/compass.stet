// The directions in which horizons are found.
//
// They point from a cell to each cell on the rim of a square around it. So a sight line meets a
// cell's center every few steps, and all the cells that it meets can share one sweep.

import ./angles { full_turn }

// A sweep's time grows with the square of this, and its exact arithmetic relies on the limit.
export const max_directions = 360

pub type DirectionCount = Int where 8 <= it <= max_directions and it % 8 == 0
pub type Offset = Int where -max_directions / 8 <= it <= max_directions / 8

// The way from a cell to the next center that a sight line meets, in cells.
pub data Step { east: Offset, north: Offset } where east != 0 or north != 0

// A sight line is walked in paces. Each takes it to the next column, or to the next row if it
// crosses more of those. This is how many there are in a step.
pub fn Step.paces(self) -> Int {
  claim result >= 1 and result == max(@east.abs(), @north.abs())

  max(@east.abs(), @north.abs())
}

// In millimeters.
pub fn Step.length(self, cell_size: Int) -> F64 {
  F64(@east * @east + @north * @north).sqrt() * F64(cell_size)
}

// Direction 0 is north, and the others follow clockwise.
pub fn step_of(direction: Size, count: DirectionCount) -> Step {
  require direction < count

  radius = count / 8
  from_corner = (direction + radius) % count  // This counts from the square's northwest corner.
  along = from_corner % (2 * radius) - radius
  (east, north) = match from_corner / (2 * radius) {
    0 => (along, radius)
    1 => (radius, -along)
    2 => (-along, -radius)
    else => (-radius, along)
  }

  common = radius.gcd(along)
  Step { east: east / common, north: north / common }
}

fn Step.azimuth(self) -> Int {
  angle = angles.from_radians(F64(@east).atan2(F64(@north))).round()
  (angle.to_int() else panic("a step's angle is finite")).floor_mod(full_turn)
}

// Returns each direction's azimuth, clockwise from north, in rising order.
pub fn azimuths(count: DirectionCount) -> List<Int> {
  claim result.size == count and result[0] == 0

  // North is set outright, so that `flanks` needn't rely on floating point to find a direction.
  List.filled_by(count, i => if i == 0 { 0 } else { step_of(i, count).azimuth() })
}

// The nearest direction on each side of an azimuth. They're the same if it lies right on one.
pub data Flanks { before: Size, after: Size }

pub fn flanks(azimuths: [Int], azimuth: Int) -> Flanks {
  proved require azimuths.size > 0 and azimuths[0] == 0
  claim never panics
  claim result.before < azimuths.size and result.after < azimuths.size

  // `before` is the last direction up to the azimuth, and `after` is the first from it on, or
  // north.
  spec wanted = azimuth.floor_mod(36_000)
  claim azimuths[result.before] <= wanted
  claim every i in result.before + 1..azimuths.size { azimuths[i] > wanted }
  claim if azimuths.is_sorted() {
    if azimuths.all(each => each < wanted) {
      result.after == 0
    } else {
      azimuths[result.after] >= wanted
        and every each in azimuths { each < wanted or each >= azimuths[result.after] }
    }
  }

  bearing = azimuth.floor_mod(full_turn)
  before = azimuths.find_last_where(each => each <= bearing) else panic("north is a direction")
  after = if azimuths[before] == bearing { before } else { (before + 1) % azimuths.size }
  Flanks { before, after }
}
