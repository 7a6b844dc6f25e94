// Says what a horizon is, in terms of the map. The sweep is proved against this, and none of it is
// built.

import ./angles
import ./compass { Step }
import ./margin { is_within }
import ./terrain { Terrain, max_side, missing }

// The line from the center of the cell in column x and row y, along a step. It's read `paces` times
// in each step, which is once in every column or once in every row. No map has room for `max_side`
// paces of it.
pub spec data Sight { terrain: Terrain, x: Int, y: Int, step: Step, paces: Int } where paces >= 1

pub spec fn from_cell(terrain: Terrain, cell: Int, step: Step) -> Sight {
  require terrain.width > 0

  Sight { terrain, x: cell % terrain.width, y: cell / terrain.width, step, paces: step.paces() }
}

// Where it is after some paces. This and the next are multiplied by the paces in a step, as
// heights are below, so that they're whole numbers.
pub spec fn Sight.column(self, pace: Int) -> Int { @x * @paces + pace * @step.east }
pub spec fn Sight.row(self, pace: Int) -> Int { @y * @paces - pace * @step.north }

pub spec fn Sight.is_on_map(self, pace: Int) -> Bool {
  opaque
  0 <= @column(pace) <= (@terrain.width - 1) * @paces
    and 0 <= @row(pace) <= (@terrain.height - 1) * @paces
}

// A pace ends on a center, or on the even slope between two. This is the height there, or none if
// either is missing.
pub spec fn Sight.ground(self, pace: Int) -> Int? {
  opaque
  (column, row, parts) = (@column(pace), @row(pace), @paces)
  first = @terrain.elevation(column / parts, row / parts)
  second = @terrain.elevation(column.ceil_div(parts), row.ceil_div(parts))
  if first == missing or second == missing { return none }
  first * parts + (second - first) * (column % parts + row % parts)
}

// A pace ends less than a cell from the center in column x and row y. That can be so when it has
// just left the map, too.
pub spec fn Sight.passes(self, pace: Int, x: Int, y: Int) -> Bool {
  opaque
  (x * @paces - @column(pace)).abs() < @paces and (y * @paces - @row(pace)).abs() < @paces
}

// A diagonal line goes through a corner on its way to the next pace. There it touches the cell
// that's one column on, and the one that's one row on.
pub spec fn Sight.grazes(self, pace: Int, x: Int, y: Int) -> Bool {
  opaque
  @step.east.abs() == @step.north.abs()
    and ((x * @paces == @column(pace + 1) and y * @paces == @row(pace))
      or (x * @paces == @column(pace) and y * @paces == @row(pace + 1)))
}

pub spec fn Sight.passes_hole(self, pace: Int) -> Bool {
  opaque
  any y in 0..@terrain.height {
    any x in 0..@terrain.width {
      (@passes(pace, x, y) or @grazes(pace, x, y)) and @terrain.elevation(x, y) == missing
    }
  }
}

// This counts the cell's own ground too.
pub spec fn Sight.crosses_hole(self) -> Bool {
  any pace in 0..max_side { @passes_hole(pace) }
}

// The center of a missing cell is in the wedge between this line and the one along `next`.
pub spec fn Sight.has_hole_in_wedge(self, next: Step) -> Bool {
  opaque

  require @terrain.width > 0

  any hole, elevation in @terrain.elevations {
    (x, y) = (hole % @terrain.width, hole / @terrain.width)
    elevation == missing
      and rightward(@step, x, y) > rightward(@step, @x, @y)
      and rightward(next, x, y) < rightward(next, @x, @y)
  }
}

// Of two centers, the one that's farther to the right as you look along `step` has more of this.
pub spec fn rightward(step: Step, x: Int, y: Int) -> Int { x * step.north + y * step.east }

// A missing cell is marked in any case, so its wedge isn't looked at.
pub spec fn Sight.has_wedge(self, next: Step, has_hole: Bool) -> Bool {
  opaque

  require @terrain.width > 0

  has_hole == (@terrain.elevation(@x, @y) != missing and @has_hole_in_wedge(next))
}

pub spec fn Sight.ends_within(self, margin: Int) -> Bool {
  every pace in 0..max_side {
    if @is_on_map(pace) { is_within(pace, @step, @terrain.cell_size, margin) }
  }
}

pub spec fn Sight.is_last_on_map(self, pace: Int) -> Bool {
  @is_on_map(pace) and not @is_on_map(pace + 1)
}

// It leaves the map within the margin, after that many whole paces.
pub spec fn Sight.ends_after(self, pace: Int, margin: Int) -> Bool {
  @is_last_on_map(pace) and is_within(pace, @step, @terrain.cell_size, margin)
}

// How far the ground is above the cell's. What isn't known counts as level, and so hides no sun.
pub spec fn Sight.rise(self, pace: Int) -> Int {
  if @is_on_map(pace) and @ground(0) is some(eye) and @ground(pace) is some(height) {
    height - eye
  } else {
    0
  }
}

// `angle` is that of the steepest ground along the line, or 0 if none of it rises.
// - `of_slope` and `length` use floating point, and are only tested.
pub spec fn Sight.has_skyline(self, angle: Int) -> Bool {
  opaque
  if every pace in 1..max_side { @rise(pace) <= 0 } { return angle == 0 }

  any peak in 1..max_side {
    0 < @rise(peak) <= Int.max_value()
      and (every pace in 1..max_side { @rise(pace) * peak <= @rise(peak) * pace })
      and angles.of_slope(@rise(peak), peak, @step.length(@terrain.cell_size)) == angle
  }
}

// `angle` is the higher of the skylines in the columns and in the rows. If a step crosses just one
// of either, it does so on a center, which is read already.
pub spec fn Sight.has_whole_skyline(self, angle: Int) -> Bool {
  fewer = min(@step.east.abs(), @step.north.abs())
  if fewer < 2 { return @has_skyline(angle) }

  crosswise = Sight { ..self, paces: fewer }
  any lower in 0..=angle {
    (@has_skyline(angle) and crosswise.has_skyline(lower))
      or (@has_skyline(lower) and crosswise.has_skyline(angle))
  }
}

// A missing cell's horizon is overhead, so that no sun clears it.
pub spec fn Sight.has_horizon(self, angle: Int, is_uncertain: Bool, margin: Int) -> Bool {
  opaque
  is_uncertain == (@crosses_hole() or @ends_within(margin))
    and if @terrain.elevation(@x, @y) == missing {
      angle == 9_000
    } else {
      @has_whole_skyline(angle)
    }
}
