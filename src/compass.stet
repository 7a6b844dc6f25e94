// The directions in which horizons are found.
//
// They point from a cell to each cell on the rim of a square around it. So a sight line meets a
// cell's center every few steps, and all the cells that it meets can share one sweep.

import ./angles { full_turn }

// A sweep's time grows with the square of this, and its exact arithmetic relies on the limit.
export const max_directions = 360

pub type DirectionCount = Int where 8 <= it <= max_directions and it % 8 == 0
pub type Offset = Int where -max_directions / 8 <= it <= max_directions / 8

// The way from a cell to the next center that a sight line meets, in cells.
pub data Step { east: Offset, north: Offset } where east != 0 or north != 0

// A sight line is walked in paces. Each takes it to the next column, or to the next row if it
// crosses more of those. This is how many there are in a step.
pub fn Step.paces(self) -> Int {
  claim result >= 1 and result == max(@east.abs(), @north.abs())

  max(@east.abs(), @north.abs())
}

// How many rows a step crosses, or how many columns if it crosses fewer of those.
pub fn Step.cross_paces(self) -> Int { min(@east.abs(), @north.abs()) }

// In millimeters.
pub fn Step.length(self, cell_size: Int) -> F64 {
  F64(@east * @east + @north * @north).sqrt() * F64(cell_size)
}

// Direction 0 is north, and the others follow clockwise.
pub fn step_of(direction: Size, count: DirectionCount) -> Step {
  require direction < count

  Step { east, north } = step_to_rim(direction, count)
  common = east.gcd(north)
  Step { east: east / common, north: north / common }
}

// This one may pass other centers on its way.
fn step_to_rim(direction: Size, count: DirectionCount) -> Step {
  require direction < count

  radius = count / 8
  from_corner = (direction + radius) % count  // This counts from the square's northwest corner.
  along = from_corner % (2 * radius) - radius
  (east, north) = match from_corner / (2 * radius) {
    0 => (along, radius)
    1 => (radius, -along)
    2 => (-along, -radius)
    else => (-radius, along)
  }

  Step { east, north }
}

// The step of the next direction clockwise. The ground between the two is this direction's wedge.
pub fn step_after(direction: Size, count: DirectionCount) -> Step {
  require direction < count

  step_of((direction + 1) % count, count)
}

// This is above 0 if the shorter turn from this step to `next` is clockwise.
pub spec fn Step.turn_to(self, next: Step) -> Int { next.east * @north - next.north * @east }

// `next` is clockwise from this step, and no axis or diagonal lies between them.
pub spec fn Step.is_just_before(self, next: Step) -> Bool {
  @turn_to(next) > 0
    and @east * next.east >= 0
    and @north * next.north >= 0
    and ((@east.abs() <= @north.abs() and next.east.abs() <= next.north.abs())
      or (@east.abs() >= @north.abs() and next.east.abs() >= next.north.abs()))
}

pub proof fn steps_go_clockwise(direction: Size, count: DirectionCount) {
  require direction < count
  claim step_of(direction, count).is_just_before(step_after(direction, count))

  spec step = step_to_rim(direction, count)
  spec next = step_to_rim((direction + 1) % count, count)
  prove step.is_just_before(next) by {
    spec radius = count / 8
    spec from_corner = (direction + radius) % count
    prove ((direction + 1) % count + radius) % count
      == if from_corner + 1 == count { 0 } else { from_corner + 1 }

    // The two cells are neighbors on one of the rim's four sides.
    prove step.turn_to(next) == radius by { cases from_corner / (2 * radius) }
  }

  order_is_kept(
    step_of(direction, count),
    step,
    step.east.gcd(step.north),
    step_after(direction, count),
    next,
    next.east.gcd(next.north),
  )
}

proof fn order_is_kept(a: Step, long_a: Step, m: Int, b: Step, long_b: Step, n: Int) {
  require m > 0, long_a.east == a.east * m, long_a.north == a.north * m
  require n > 0, long_b.east == b.east * n, long_b.north == b.north * n
  require long_a.is_just_before(long_b)
  claim a.is_just_before(b)
}

fn Step.azimuth(self) -> Int {
  angle = angles.from_radians(F64(@east).atan2(F64(@north))).round()
  (angle.to_int() else panic("a step's angle is finite")).floor_mod(full_turn)
}

// Azimuths that start at north, and go clockwise for less than a turn. They come from floating
// point, which a proof can't follow, so this is checked as they're made.
pub type Azimuths = List<Int>
  where it.size > 0 and it[0] == 0 and every j in 0..it.size {
    it[j] < full_turn and every i in 0..j { it[i] < it[j] }
  }

// Returns each direction's azimuth.
pub fn azimuths(count: DirectionCount) -> Azimuths {
  claim result.size == count

  Azimuths.of(List.filled_by(count, i => step_of(i, count).azimuth()))
    else panic("the directions go around in order")
}

// How far it is clockwise from one azimuth to another.
spec fn turn(from: Int, to: Int) -> Int { (to - from).floor_mod(36_000) }

// Turning from `azimuth` one way or the other, no direction is met before this one.
pub spec fn is_beside(azimuths: [Int], direction: Int, azimuth: Int) -> Bool {
  opaque
  own = azimuths.get(direction) else return false
  (every other in azimuths { turn(own, azimuth) <= turn(other, azimuth) })
    or every other in azimuths { turn(azimuth, own) <= turn(azimuth, other) }
}

// An azimuth is past this direction, and short of the next.
pub spec fn is_in_wedge(azimuths: [Int], direction: Int, azimuth: Int) -> Bool {
  opaque
  own = azimuths.get(direction) else return false
  own < azimuth.floor_mod(36_000) < (azimuths.get(direction + 1) else 36_000)
}

// The nearest direction on each side of an azimuth. They're the same if it lies right on one.
pub data Flanks { before: Size, after: Size }

pub fn flanks(azimuths: Azimuths, azimuth: Int) -> Flanks {
  claim never panics
  claim result.before < azimuths.size and result.after < azimuths.size
  claim every direction in 0..azimuths.size {
    is_beside(azimuths, direction, azimuth)
      == (direction == result.before or direction == result.after)
  }

  claim every direction in 0..azimuths.size {
    if azimuths.size > 1 {
      is_in_wedge(azimuths, direction, azimuth)
        == (direction == result.before and direction != result.after)
    }
  }

  bearing = azimuth.floor_mod(full_turn)
  before = azimuths.find_last_where(each => each <= bearing) else panic("north is a direction")
  after = if azimuths[before] == bearing { before } else { (before + 1) % azimuths.size }
  prove every i, other in azimuths {
    i == before or turn(azimuths[before], azimuth) < turn(other, azimuth)
  }

  prove every i, other in azimuths {
    i == after or turn(azimuth, azimuths[after]) < turn(azimuth, other)
  }

  Flanks { before, after }
}
