// Shows that a cell's tip, and the answers of the two cells ahead of it, give its nearest hole.

part of fan

spec fn Shift.way(self) -> Way { Way { east: @east, north: @north } }

spec fn Fan.holds_after(self, step: Step, center: Way) -> Bool {
  way.is_in_fan_after(along(@left), along(@right), along(step), center)
}

// It's all in the fan, and has whatever the next two fans don't.
spec fn Fan.has_tip(self, tip: [Shift], terrain: Terrain) -> Bool {
  opaque
  (every shift in tip { @holds(shift.way()) }) and every center: Way {
    if center.east.abs() < terrain.width
        and center.north.abs() < terrain.height
        and @is_in_tip(center) {
      any shift in tip { shift.way() == center }
    }
  }
}

spec fn Fan.is_in_tip(self, center: Way) -> Bool {
  @holds(center) and not @holds_after(@left, center) and not @holds_after(@right, center)
}

spec fn Fan.is_found(self, found: [u32], terrain: Terrain, x: Int, y: Int) -> Bool {
  if 0 <= x < terrain.width and 0 <= y < terrain.height {
    found.get(y * terrain.width + x) is some(paces) and @is_nearest_hole(paces, terrain, x, y)
  }
}

// `paces` is no more than the way to any hole that the fan after `step` accounts for, and if it's
// not `out_of_reach`, some hole is that near.
spec fn Fan.bounds_after(self, step: Step, paces: Int, terrain: Terrain, x: Int, y: Int) -> Bool {
  (every center: Way {
    if @sees_hole(terrain, x, y, center) and @holds_after(step, center) { paces <= center.extent() }
  }) and (paces >= out_of_reach or @has_hole_within(paces, terrain, x, y))
}

spec fn Fan.has_hole_within(self, paces: Int, terrain: Terrain, x: Int, y: Int) -> Bool {
  any center: Way {
    @sees_hole(terrain, x, y, center) and center.extent() <= paces
  }
}

proof fn step_carries_hole(fan: Fan, step: Step, paces: Int, terrain: Terrain, x: Int, y: Int) {
  require fan.is_narrow(), step == fan.left or step == fan.right
  require fan.is_nearest_hole(paces, terrain, x + step.east, y - step.north)
  claim fan.bounds_after(step, paces + step.paces(), terrain, x, y)

  prove every center: Way {
    if fan.sees_hole(terrain, x + step.east, y - step.north, center) and center.extent() == paces {
      fan.has_hole_within(paces + step.paces(), terrain, x, y)
    }
  } by {
    way.fan_repeats(along(fan.left), along(fan.right), center)
  }
}
