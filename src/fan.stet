// Finds the nearest of the holes that a sun would mark each cell for, in time that's linear in the
// number of cells, however many are missing.
//
// Those holes lie in a fan that spreads out from the cell. Apart from a few cells at its tip, a fan
// is made of two others, which start one step along each of its sides. So if the map is walked away
// from the edges that it looks toward, each cell only has to look at its own tip.

import ./compass { DirectionCount, Step, max_directions }
import ./terrain { Terrain, max_side, missing }
import ./way { Way, along }

part proofs/nearest

// The sight lines on each side of a sun, and the wedge between them. For a sun that stands on a
// swept direction, both sides are that one.
pub data Fan { left: Step, right: Step }

pub spec fn Fan.is_narrow(self) -> Bool { @left == @right or @left.is_just_before(@right) }

pub fn on_line(direction: Size, count: DirectionCount) -> Fan {
  require direction < count

  Fan { left: compass.step_of(direction, count), right: compass.step_of(direction, count) }
}

pub fn in_wedge(direction: Size, count: DirectionCount) -> Fan {
  require direction < count

  Fan { left: compass.step_of(direction, count), right: compass.step_after(direction, count) }
}

pub spec fn Fan.holds(self, center: Way) -> Bool {
  way.is_in_fan(along(@left), along(@right), center)
}

// From the cell in column x and row y, there's a hole at `center`, and it's in the fan.
pub spec fn Fan.sees_hole(self, terrain: Terrain, x: Int, y: Int, center: Way) -> Bool {
  @holds(center) and terrain.is_hole(x + center.east, y - center.north)
}

pub spec fn Fan.is_nearest_hole(self, paces: Int, terrain: Terrain, x: Int, y: Int) -> Bool {
  opaque
  (every center: Way {
    if @sees_hole(terrain, x, y, center) { paces <= center.extent() }
  })
    and (paces == out_of_reach or any center: Way {
      @sees_hole(terrain, x, y, center) and center.extent() == paces
    })
}

const longest_step = max_directions / 8

type Nearby = Int where -3 * longest_step <= it <= 3 * longest_step

// The way from one cell to another that's within three steps, in cells.
data Shift { east: Nearby, north: Nearby }

fn Shift.paces(self) -> Int { max(@east.abs(), @north.abs()) }
fn Shift.is_toward(self, step: Step) -> Bool { @east * step.east >= 0 and @north * step.north >= 0 }

// How far it is to the right of the line along `step`, times that step's length.
fn Shift.aside(self, step: Step) -> Int { @east * step.north - @north * step.east }

// The line passes less than a cell from its center, or is diagonal and touches its corner.
fn Shift.is_by_line(self, step: Step) -> Bool {
  claim result == along(step).is_marked_by(@way())

  is_diagonal = step.paces() == step.cross_paces()
  @is_toward(step) and @aside(step).abs() < step.paces() + Int(is_diagonal)
}

fn Fan.has(self, shift: Shift) -> Bool {
  claim result == @holds(shift.way())

  shift.is_by_line(@left)
    or shift.is_by_line(@right)
    or (shift.aside(@left) > 0 and shift.aside(@right) < 0)
}

// The fan that starts one step on has that cell too, and it's a whole step nearer from there.
fn Fan.has_after(self, step: Step, shift: Shift) -> Bool {
  proved require shift.paces() <= 2 * longest_step
  claim result == @holds_after(step, shift.way())

  rest = Shift { east: shift.east - step.east, north: shift.north - step.north }
  @has(rest) and rest.is_toward(step) and rest.paces() + step.paces() == shift.paces()
}

// Returns the cells that neither of the next two fans accounts for, if the map has room for them.
fn Fan.tip(self, terrain: Terrain) -> List<Shift> {
  proved require @is_narrow(), terrain.is_valid()
  claim @has_tip(result, terrain)

  reach = @left.paces() + @right.paces()
  (columns, rows) = (min(reach, terrain.width - 1), min(reach, terrain.height - 1))
  prove every center: Way {
    if @is_in_tip(center) { center.extent() <= reach }
  } by {
    way.fan_repeats(along(@left), along(@right), center)
  }

  var tip = List<Shift>()
  for north in -rows..rows + 1 {
    for east in -columns..columns + 1 {
      invariant every each in tip { @holds(each.way()) }
      invariant every center: Way {
        if center.east.abs() <= columns
            and center.north >= -rows
            and (center.north, center.east) < (north, east)
            and @is_in_tip(center) {
          any each in tip { each.way() == center }
        }
      }

      shift = Shift { east, north }
      if @has(shift) and not @has_after(@left, shift) and not @has_after(@right, shift) {
        tip.push(shift)
      }
    }
  }

  tip
}

// This is farther than any cell is from another, so it stands for the paces to a hole where there's
// none.
pub const out_of_reach = max_side

// Returns how many columns or rows each cell is from the nearest hole in its fan, whichever is
// more, or `out_of_reach`. That's 0 for a missing cell.
pub fn Fan.paces_to_holes(self, terrain: Terrain) -> List<u32> {
  proved require @is_narrow(), terrain.is_valid()
  claim result.size == terrain.elevations.size
  claim every y in 0..terrain.height {
    every x in 0..terrain.width {
      @is_nearest_hole(result[y * terrain.width + x], terrain, x, y)
    }
  }

  Terrain { width, height, .. } = terrain
  tip = @tip(terrain)
  looks_east = @left.east > 0 or @right.east > 0
  looks_south = @left.north < 0 or @right.north < 0
  var found = List.filled(terrain.elevations.size, u32(0))
  for row in 0..height {
    y = if looks_south { height - 1 - row } else { row }
    for column in 0..width {
      invariant every other_y in 0..height {
        every other_x in 0..width {
          other_row = if looks_south { height - 1 - other_y } else { other_y }
          other_column = if looks_east { width - 1 - other_x } else { other_x }
          if (other_row, other_column) < (row, column) {
            @is_found(found, terrain, other_x, other_y)
          }
        }
      }

      x = if looks_east { width - 1 - column } else { column }
      found[y * width + x] = @paces_from(x, y, terrain, tip, found)
    }
  }

  found
}

// Works that out for one cell, once it's found for the cells that are a step ahead.
inline fn Fan.paces_from(
  self,
  x: Int,
  y: Int,
  terrain: Terrain,
  tip: [Shift],
  found: [u32],
) -> u32 {
  proved require terrain.is_valid(), 0 <= x < terrain.width, 0 <= y < terrain.height
  proved require @is_narrow(), @has_tip(tip, terrain), found.size == terrain.elevations.size
  proved require @is_found(found, terrain, x + @left.east, y - @left.north)
  proved require @is_found(found, terrain, x + @right.east, y - @right.north)
  claim @is_nearest_hole(result, terrain, x, y)

  if terrain.has_hole_at(x, y) {
    prove @sees_hole(terrain, x, y, Way { east: 0, north: 0 })
    return 0
  }

  var nearest = out_of_reach
  for at, shift in tip {
    invariant 0 <= nearest <= out_of_reach
    invariant nearest == out_of_reach or @has_hole_within(nearest, terrain, x, y)
    invariant every each in tip[..at] {
      if @sees_hole(terrain, x, y, each.way()) { nearest <= each.way().extent() }
    }

    if terrain.has_hole_at(x + shift.east, y - shift.north) {
      nearest = min(nearest, shift.paces())
    }
  }

  by_left = @paces_after(@left, x, y, terrain, found)
  by_right = @paces_after(@right, x, y, terrain, found)
  u32(min(nearest, min(by_left, by_right)))
}

inline fn Fan.paces_after(
  self,
  step: Step,
  x: Size,
  y: Size,
  terrain: Terrain,
  found: [u32],
) -> Size {
  proved require @is_narrow(), terrain.is_valid(), x < terrain.width, y < terrain.height
  proved require step == @left or step == @right, found.size == terrain.elevations.size
  proved require @is_found(found, terrain, x + step.east, y - step.north)
  claim @bounds_after(step, result, terrain, x, y)

  ahead = terrain.cell_at(x + step.east, y - step.north) else return out_of_reach
  proof step_carries_hole(self, step, found[ahead], terrain, x, y)
  step.paces() + found[ahead]
}
