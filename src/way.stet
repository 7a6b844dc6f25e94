// The plain geometry of straight lines and cells' squares, which knows nothing of paces. The claims
// in proved.stet are stated with it, and none of it is built.

import ./compass { Step }
import ./terrain { Terrain }

part proofs/spread

// The way from a cell's center to another point, in any unit.
pub spec data Way { east: Int, north: Int }

pub spec fn along(step: Step) -> Way { Way { east: step.east, north: step.north } }

// This one is in cells.
pub spec fn way_to(terrain: Terrain, cell: Int, other: Int) -> Way {
  require terrain.width > 0

  Way {
    east: other % terrain.width - cell % terrain.width,
    north: cell / terrain.width - other / terrain.width,
  }
}

// Its columns or its rows, whichever are more.
pub spec fn Way.extent(self) -> Int { max(@east.abs(), @north.abs()) }

// How far a point is to the right of the line that goes this way, times this way's length.
pub spec fn Way.aside(self, point: Way) -> Int { point.east * @north - point.north * @east }

pub spec fn Way.leads_toward(self, point: Way) -> Bool {
  point.east * @east >= 0 and point.north * @north >= 0
}

// The straight line that goes this way touches the square around a center, if only at a corner.
pub spec fn Way.touches(self, center: Way) -> Bool {
  @leads_toward(center) and 2 * @aside(center).abs() <= @east.abs() + @north.abs()
}

// It passes between that center and a neighbor's, or as closely outside the map.
pub spec fn Way.goes_close_by(self, center: Way) -> Bool {
  @leads_toward(center) and @aside(center).abs() < max(@east.abs(), @north.abs())
}

// A hole with that center marks the sight line that goes this way.
pub spec fn Way.is_marked_by(self, center: Way) -> Bool {
  opaque
  @touches(center) or @goes_close_by(center)
}

// A hole with that center marks one of the two sight lines, or lies between them.
pub spec fn is_in_fan(left: Way, right: Way, center: Way) -> Bool {
  opaque
  left.is_marked_by(center)
    or right.is_marked_by(center)
    or (left.aside(center) > 0 and right.aside(center) < 0)
}

pub proof fn only_a_diagonal_grazes(way: Way, center: Way) {
  require way.east != 0 or way.north != 0, way.touches(center), not way.goes_close_by(center)

  spec size = way.east.abs()
  spec excess = center.east.abs() - center.north.abs()
  claim way.north.abs() == size and excess.abs() == 1

  prove way.aside(center).abs() == excess.abs() * size
}

// A square that reaches into a wedge has its center there, or else lies on one of the wedge's
// sides.
pub proof fn hole_is_in_wedge_or_on_its_side(left: Way, right: Way, way: Way, center: Way) {
  require left.leads_toward(right), left.aside(right) > 0
  require left.aside(way) > 0, right.aside(way) < 0, way.touches(center)
  claim (left.aside(center) > 0 and right.aside(center) < 0)
    or left.touches(center)
    or right.touches(center)

  // The map is turned until the wedge is in its northeast quarter.
  if left.east >= 0 and left.north > 0 {
    square_reaches_northeast(left, right, way, center)
  } else if left.east > 0 {
    square_reaches_northeast(left.turned(), right.turned(), way.turned(), center.turned())
  } else if left.north < 0 {
    square_reaches_northeast(left.opposite(), right.opposite(), way.opposite(), center.opposite())
  } else {
    square_reaches_northeast(
      left.opposite().turned(),
      right.opposite().turned(),
      way.opposite().turned(),
      center.opposite().turned(),
    )
  }
}

// A quarter turn to the left.
spec fn Way.turned(self) -> Way { Way { east: -@north, north: @east } }
spec fn Way.opposite(self) -> Way { Way { east: -@east, north: -@north } }

proof fn square_reaches_northeast(left: Way, right: Way, way: Way, center: Way) {
  require left.east >= 0, left.north > 0, left.leads_toward(right), left.aside(right) > 0
  require left.aside(way) > 0, right.aside(way) < 0, way.touches(center)
  claim (left.aside(center) > 0 and right.aside(center) < 0)
    or left.touches(center)
    or right.touches(center)

  // The way is a mix of the wedge's two sides, so it leads northeast too.
  prove way.east * left.aside(right) == right.east * left.aside(way) - left.east * right.aside(way)
  prove way.north * left.aside(right)
    == right.north * left.aside(way) - left.north * right.aside(way)

  // The square's northwest corner is left of `right`, and its southeast corner is right of `left`.
  ratios_chain(
    2 * center.north - 1,
    2 * center.east + 1,
    way.north,
    way.east,
    left.north,
    left.east,
  )
  ratios_chain(
    2 * center.east - 1,
    2 * center.north + 1,
    way.east,
    way.north,
    right.east,
    right.north,
  )
}

// If a / b <= c / d <= e / f, then a / b <= e / f.
proof fn ratios_chain(a: Int, b: Int, c: Int, d: Int, e: Int, f: Int) {
  require b >= 0, d > 0, f >= 0, a * d <= c * b, c * f <= e * d
  claim a * f <= e * b
}
