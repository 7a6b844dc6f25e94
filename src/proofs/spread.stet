// Shows that a fan, but for its tip, is made of the two that start one step along its sides.

part of way

pub spec fn Way.plus(self, other: Way) -> Way {
  Way { east: @east + other.east, north: @north + other.north }
}

pub spec fn Way.minus(self, other: Way) -> Way {
  Way { east: @east - other.east, north: @north - other.north }
}

// The sides are the same, or else `right` is clockwise from `left`, with no axis or diagonal
// between.
pub spec fn are_close(left: Way, right: Way) -> Bool {
  left.extent() > 0
    and (left == right
      or (left.aside(right) > 0
        and left.leads_toward(right)
        and ((left.east.abs() <= left.north.abs() and right.east.abs() <= right.north.abs())
          or (left.east.abs() >= left.north.abs() and right.east.abs() >= right.north.abs()))))
}

pub spec fn is_in_fan_after(left: Way, right: Way, step: Way, center: Way) -> Bool {
  rest = center.minus(step)
  is_in_fan(left, right, rest)
    and step.leads_toward(rest)
    and rest.extent() + step.extent() == center.extent()
}

pub spec fn repeats(left: Way, right: Way, center: Way) -> Bool {
  opaque
  if is_in_fan(left, right, center) {
    is_in_fan(left, right, center.plus(left))
      and is_in_fan(left, right, center.plus(right))
      and (center.extent() <= left.extent() + right.extent()
        or is_in_fan_after(left, right, left, center)
        or is_in_fan_after(left, right, right, center))
  }
}

pub proof fn fan_repeats(left: Way, right: Way, center: Way) {
  require are_close(left, right)
  claim repeats(left, right, center)

  // The map is turned and mirrored until the fan is between north and northeast.
  if left.east >= 0 and right.east >= 0 {
    it_repeats_eastward(left, right, center)
  } else {
    it_repeats_eastward(left.turned().turned(), right.turned().turned(), center.turned().turned())
    turning_keeps_repeats(left.turned(), right.turned(), center.turned())
    turning_keeps_repeats(left, right, center)
  }
}

proof fn it_repeats_eastward(left: Way, right: Way, center: Way) {
  require are_close(left, right), left.east >= 0, right.east >= 0
  claim repeats(left, right, center)

  if left.north >= 0 and right.north >= 0 {
    // This quarter needs no turning.
    it_repeats_northeastward(left, right, center)
  } else {
    it_repeats_northeastward(left.turned(), right.turned(), center.turned())
    turning_keeps_repeats(left, right, center)
  }
}

proof fn it_repeats_northeastward(left: Way, right: Way, center: Way) {
  require are_close(left, right), left.east >= 0, right.east >= 0, left.north >= 0, right.north >= 0
  claim repeats(left, right, center)

  if are_northerly(left, right) {
    it_repeats_northward(left, right, center)
  } else {
    it_repeats_northward(right.mirrored(), left.mirrored(), center.mirrored())
    mirroring_keeps_repeats(left, right, center)
  }
}

spec fn Way.mirrored(self) -> Way { Way { east: @north, north: @east } }

proof fn fan_is_symmetric(left: Way, right: Way, center: Way) {
  claim is_in_fan(left.turned(), right.turned(), center.turned()) == is_in_fan(left, right, center)
  claim is_in_fan(right.mirrored(), left.mirrored(), center.mirrored())
    == is_in_fan(left, right, center)
}

proof fn turning_keeps_repeats(left: Way, right: Way, center: Way) {
  require repeats(left.turned(), right.turned(), center.turned())
  claim repeats(left, right, center)

  fan_is_symmetric(left, right, center)
  fan_is_symmetric(left, right, center.plus(left))
  fan_is_symmetric(left, right, center.plus(right))
  fan_is_symmetric(left, right, center.minus(left))
  fan_is_symmetric(left, right, center.minus(right))
}

proof fn mirroring_keeps_repeats(left: Way, right: Way, center: Way) {
  require repeats(right.mirrored(), left.mirrored(), center.mirrored())
  claim repeats(left, right, center)

  fan_is_symmetric(left, right, center)
  fan_is_symmetric(left, right, center.plus(left))
  fan_is_symmetric(left, right, center.plus(right))
  fan_is_symmetric(left, right, center.minus(left))
  fan_is_symmetric(left, right, center.minus(right))
}

spec fn Way.is_northerly(self) -> Bool { 0 <= @east <= @north and @north > 0 }

spec fn are_northerly(left: Way, right: Way) -> Bool {
  left.is_northerly() and right.is_northerly() and (left == right or left.aside(right) > 0)
}

// The most that a center can be aside from a northerly line that it marks.
spec fn Way.slack(self) -> Int {
  if @east == @north { @north } else { @north - 1 }
}

// A fan is just what lies between the outer edges of its two lines.
proof fn fan_is_a_band(left: Way, right: Way, center: Way) {
  require are_northerly(left, right)
  claim is_in_fan(left, right, center)
    == (center.east >= 0
      and center.north >= 0
      and left.aside(center) >= -left.slack()
      and right.aside(center) <= right.slack())

  prove center.east * left.aside(right)
    == right.east * left.aside(center) - left.east * right.aside(center)

  if left != right and center.north > 0 {
    edges_are_in_order(left.aside(center), left.north, right.aside(center), right.north)
  }
}

proof fn edges_are_in_order(
  left_aside: Int,
  left_extent: Int,
  right_aside: Int,
  right_extent: Int,
) {
  require left_extent > 0, right_extent > 0, right_extent * left_aside > left_extent * right_aside
  claim if right_aside >= -right_extent { left_aside > -left_extent }
  claim if left_aside <= left_extent { right_aside < right_extent }
}

proof fn it_repeats_northward(left: Way, right: Way, center: Way) {
  require are_northerly(left, right)
  claim repeats(left, right, center)

  fan_is_a_band(left, right, center)
  fan_is_a_band(left, right, center.plus(left))
  fan_is_a_band(left, right, center.plus(right))
  fan_is_a_band(left, right, center.minus(left))
  fan_is_a_band(left, right, center.minus(right))
  if is_in_fan(left, right, center) and center.extent() > left.extent() + right.extent() {
    band_splits(left, right, center)
  }
}

proof fn band_splits(left: Way, right: Way, center: Way) {
  require are_northerly(left, right), center.east >= 0, center.north >= 0
  require left.aside(center) >= -left.slack(), right.aside(center) <= right.slack()
  require center.extent() > left.north + right.north

  spec step = if left.aside(center.minus(right)) >= -left.slack() { right } else { left }
  spec rest = center.minus(step)
  claim rest.east >= 0 and rest.north >= 0 and rest.extent() + step.north == center.extent()
  claim left.aside(rest) >= -left.slack() and right.aside(rest) <= right.slack()

  only_a_diagonal_leans_over(right, center)
  prove center.north * left.aside(right)
    == right.north * left.aside(center) - left.north * right.aside(center)
  if left.aside(center.minus(right)) < -left.slack() {
    scaling_keeps_order(left.north + right.north, center.north, left.aside(right))
    scaling_keeps_order(left.aside(center), left.aside(right), right.north)
    prove left.north * (right.aside(center) + left.aside(right)) < 0
    prove right.aside(rest) < 0
  }

  only_a_diagonal_leans_over(right, rest)
}

proof fn only_a_diagonal_leans_over(way: Way, center: Way) {
  require way.is_northerly(), center.north >= 0, way.aside(center) <= way.slack()
  claim if way.aside(center) == way.north {
    center.east == center.north + 1
  } else {
    center.east <= center.north
  }
}
