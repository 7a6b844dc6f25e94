// Finds the nearest of the holes that a sun would mark each cell for, in time that's linear in the
// number of cells, however many are missing.
//
// Those holes lie in a fan that spreads out from the cell. Apart from a few cells at its tip, a fan
// is made of two others, which start one step along each of its sides. So if the map is walked away
// from the edges that it looks toward, each cell only has to look at its own tip.

import ./compass { DirectionCount, Step, max_directions }
import ./terrain { Terrain, max_side, missing }

// The sight lines on each side of a sun, and the wedge between them. For a sun that stands on a
// swept direction, both sides are that one.
pub data Fan { left: Step, right: Step }

pub fn on_line(direction: Size, count: DirectionCount) -> Fan {
  require direction < count

  Fan { left: compass.step_of(direction, count), right: compass.step_of(direction, count) }
}

pub fn in_wedge(direction: Size, count: DirectionCount) -> Fan {
  require direction < count

  Fan { left: compass.step_of(direction, count), right: compass.step_after(direction, count) }
}

const longest_step = max_directions / 8

type Nearby = Int where -3 * longest_step <= it <= 3 * longest_step

// The way from one cell to another that's within three steps, in cells.
data Shift { east: Nearby, north: Nearby }

fn Shift.paces(self) -> Int { max(@east.abs(), @north.abs()) }
fn Shift.is_toward(self, step: Step) -> Bool { @east * step.east >= 0 and @north * step.north >= 0 }

// How far it is to the right of the line along `step`, times that step's length.
fn Shift.aside(self, step: Step) -> Int { @east * step.north - @north * step.east }

// The line passes less than a cell from its center, or is diagonal and touches its corner.
fn Shift.is_by_line(self, step: Step) -> Bool {
  is_diagonal = step.paces() == step.cross_paces()
  @is_toward(step) and @aside(step).abs() < step.paces() + Int(is_diagonal)
}

fn Fan.has(self, shift: Shift) -> Bool {
  shift.is_by_line(@left)
    or shift.is_by_line(@right)
    or (shift.aside(@left) > 0 and shift.aside(@right) < 0)
}

// The fan that starts one step on has that cell too, and it's a whole step nearer from there.
fn Fan.has_after(self, step: Step, shift: Shift) -> Bool {
  proved require shift.paces() <= 2 * longest_step

  rest = Shift { east: shift.east - step.east, north: shift.north - step.north }
  @has(rest) and rest.is_toward(step) and rest.paces() + step.paces() == shift.paces()
}

// Returns the cells that neither of the next two fans accounts for, if the map has room for them.
fn Fan.tip(self, terrain: Terrain) -> List<Shift> {
  proved require terrain.is_valid()

  reach = @left.paces() + @right.paces()
  (columns, rows) = (min(reach, terrain.width - 1), min(reach, terrain.height - 1))
  var tip = List<Shift>()
  for north in -rows..rows + 1 {
    for east in -columns..columns + 1 {
      shift = Shift { east, north }
      if @has(shift) and not @has_after(@left, shift) and not @has_after(@right, shift) {
        tip.push(shift)
      }
    }
  }

  tip
}

// This is farther than any cell is from another.
pub const no_hole = max_side

// Returns how many columns or rows each cell is from the nearest hole in its fan, whichever is
// more, or `no_hole`. That's 0 for a missing cell.
pub fn Fan.paces_to_holes(self, terrain: Terrain) -> List<u32> {
  proved require terrain.is_valid()

  Terrain { width, height, .. } = terrain
  tip = @tip(terrain)
  looks_east = @left.east > 0 or @right.east > 0
  looks_south = @left.north < 0 or @right.north < 0
  var found = List.filled(terrain.elevations.size, u32(0))
  for row in 0..height {
    y = if looks_south { height - 1 - row } else { row }
    for column in 0..width {
      x = if looks_east { width - 1 - column } else { column }
      if terrain.elevations[y * width + x] == missing { continue }

      var nearest = no_hole
      for shift in tip {
        if terrain.has_hole_at(x + shift.east, y - shift.north) {
          nearest = min(nearest, shift.paces())
        }
      }

      for step in [@left, @right] {
        if terrain.cell_at(x + step.east, y - step.north) is some(ahead) {
          nearest = min(nearest, step.paces() + found[ahead])
        }
      }

      found[y * width + x] = u32(nearest)
    }
  }

  found
}
