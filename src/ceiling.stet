// Works out how high unknown ground could look, given a ceiling that none of it exceeds.

import ./angles { right_angle }
import ./compass { Offset, Step }
import ./fan { Fan, out_of_reach }
import ./margin
import ./sight { Sight }
import ./terrain { Side, Terrain, max_side, missing }
import ./way { Way }

part proofs/gaps

// The ground slopes evenly from a known cell into the unknown ground beside it. So a ceiling only
// holds for that slope if it's no lower than the cell.
pub spec fn is_high_enough(terrain: Terrain, edge_margin: Int, ceiling: Int) -> Bool {
  every y in 0..terrain.height {
    every x in 0..terrain.width {
      if is_by_unknown(terrain, x, y, edge_margin) { terrain.elevation(x, y) <= ceiling }
    }
  }
}

spec fn is_by_unknown(terrain: Terrain, x: Int, y: Int, edge_margin: Int) -> Bool {
  terrain.is_hole(x - 1, y)
    or terrain.is_hole(x + 1, y)
    or terrain.is_hole(x, y - 1)
    or terrain.is_hole(x, y + 1)
    or (edge_margin > 0 and (x == 0 or x == terrain.width - 1 or y == 0 or y == terrain.height - 1))
}

pub fn is_too_low(terrain: Terrain, edge_margin: Int, ceiling: i32) -> Bool {
  proved require terrain.is_valid()
  claim result == not is_high_enough(terrain, edge_margin, ceiling)

  for y in 0..terrain.height {
    for x in 0..terrain.width {
      if terrain.elevations[y * terrain.width + x] > ceiling
          and borders_unknown(terrain, x, y, edge_margin) {
        return true
      }
    }
  }

  false
}

fn borders_unknown(terrain: Terrain, x: Size, y: Size, edge_margin: Int) -> Bool {
  proved require terrain.is_valid(), x < terrain.width, y < terrain.height
  claim result == is_by_unknown(terrain, x, y, edge_margin)

  [(x - 1, y), (x + 1, y), (x, y - 1), (x, y + 1)].any(((column, row)) => {
    neighbor = terrain.cell_at(column, row) else return edge_margin > 0
    terrain.elevations[neighbor] == missing
  })
}

// What the cell in column x and row y looks across, toward a sun that's in the fan.
pub spec data Outlook { terrain: Terrain, x: Int, y: Int, fan: Fan, edge_margin: Int }

// Some of the unknown ground that marks the cell for that sun has `gap` whole columns or rows
// before it.
pub spec fn Outlook.has_unknown_at(self, gap: Int) -> Bool {
  opaque
  (any center: Way {
    @fan.sees_hole(@terrain, @x, @y, center) and center.extent() == gap + 1
  })
    or @sight(@fan.left).ends_after(gap, @edge_margin)
    or @sight(@fan.right).ends_after(gap, @edge_margin)
}

spec fn Outlook.sight(self, step: Step) -> Sight {
  Sight { terrain: @terrain, x: @x, y: @y, step, paces: step.paces() }
}

pub spec fn Outlook.is_known_up_to(self, gap: Int) -> Bool {
  every nearer in 0..gap { not @has_unknown_at(nearer) }
}

// `angle` leads from the cell's ground to the ceiling, at the nearest of that unknown ground.
// - `of_slope` uses floating point, and is only tested.
pub spec fn Outlook.has_angle(self, angle: Int, ceiling: Int) -> Bool {
  opaque
  every gap in 0..max_side {
    if not @terrain.is_hole(@x, @y) and @has_unknown_at(gap) and @is_known_up_to(gap) {
      is_angle_up(angle, ceiling - @terrain.elevation(@x, @y), gap, @terrain.cell_size)
    }
  }
}

spec fn is_angle_up(angle: Int, rise: Int, gap: Int, cell_size: Int) -> Bool {
  if rise <= 0 { return angle == 0 }
  if gap == 0 { return angle == 9_000 }
  0 < gap < max_side
    and 0 < cell_size
    and max(rise, cell_size) <= Int.max_value()
    and angles.of_slope(rise, gap, F64(cell_size)) == angle
}

pub spec fn are_angles(
  grid: [u16],
  terrain: Terrain,
  fan: Fan,
  edge_margin: Int,
  ceiling: Int,
) -> Bool {
  opaque
  every y in 0..terrain.height {
    every x in 0..terrain.width {
      grid.get(y * terrain.width + x) is some(angle)
        and Outlook { terrain, x, y, fan, edge_margin }.has_angle(angle, ceiling)
    }
  }
}

// Returns each cell's angle up to the ceiling, at the nearest unknown ground in its fan. A cell
// that's missing, or that has no such ground, needs no angle, and gets one that no sun clears.
pub fn angles_in(terrain: Terrain, fan: Fan, edge_margin: Int, ceiling: i32) -> List<u16> {
  proved require terrain.is_valid(), fan.is_narrow(), edge_margin >= 0
  claim result.size == terrain.elevations.size
  claim are_angles(result, terrain, fan, edge_margin, ceiling)

  paces_to_holes = fan.paces_to_holes(terrain)
  left_margin = margin.in_paces(fan.left, terrain.cell_size, edge_margin)
  right_margin = margin.in_paces(fan.right, terrain.cell_size, edge_margin)
  var found = List.filled(terrain.elevations.size, u16(right_angle))
  for y in 0..terrain.height {
    for x in 0..terrain.width {
      invariant every row in 0..terrain.height {
        every column in 0..terrain.width {
          if (row, column) < (y, x) {
            Outlook { terrain, x: column, y: row, fan, edge_margin }.has_angle(
              found[row * terrain.width + column],
              ceiling,
            )
          }
        }
      }

      spec outlook = Outlook { terrain, x, y, fan, edge_margin }
      cell = y * terrain.width + x
      if terrain.elevations[cell] == missing { continue }

      to_hole = if paces_to_holes[cell] == out_of_reach {
        no_gap
      } else {
        Int(paces_to_holes[cell]) - 1
      }

      to_left_edge = gap_to_edge(terrain, x, y, fan.left, left_margin, proof_only(edge_margin))
      to_right_edge = gap_to_edge(terrain, x, y, fan.right, right_margin, proof_only(edge_margin))
      gap = min(to_hole, min(to_left_edge, to_right_edge))
      proof least_gap_is_nearest(outlook, paces_to_holes[cell], to_left_edge, to_right_edge)
      if gap != no_gap {
        found[cell] = angle_up(Int(ceiling) - terrain.elevations[cell], gap, terrain.cell_size)
      }
    }
  }

  found
}

// A gap is the whole columns or rows before some unknown ground. This is wider than any.
const no_gap = max_side

// Returns the paces that a sight line takes on the map, or `no_gap` if they reach the margin.
fn gap_to_edge(
  terrain: Terrain,
  x: Int,
  y: Int,
  step: Step,
  margin_paces: Int,
  edge_margin: ProofOnly<Int>,
) -> Int {
  spec line = Sight { terrain, x, y, step, paces: step.paces() }
  proved require terrain.is_valid(), 0 <= x < terrain.width, 0 <= y < terrain.height
  proved require every paces in 0..max_side {
    (paces < margin_paces) == margin.is_within(paces, step, terrain.cell_size, edge_margin)
  }

  claim is_gap_to_edge(result, line, edge_margin)

  paces = min(
    paces_on_axis(x, terrain.width, step.east, step),
    paces_on_axis(y, terrain.height, -step.north, step),
  )

  prove every pace in 0..max_side + 1 { line.is_on_map(pace) == (pace <= paces) }
  if paces < margin_paces { paces } else { no_gap }
}

// Returns the paces that there's room for on one axis, along which a step moves by `toward`.
fn paces_on_axis(position: Int, size: Side, toward: Offset, step: Step) -> Int {
  proved require 0 <= position < size
  claim result >= 0
  claim every pace in 0..max_side + 1 {
    (pace <= result) == (0 <= position * step.paces() + pace * toward <= (size - 1) * step.paces())
  }

  if toward == 0 { return no_gap }

  room = if toward > 0 { size - 1 - position } else { position }
  room * step.paces() / toward.abs()
}

fn angle_up(rise: Int, gap: Int, cell_size: Int) -> u16 {
  proved require 0 <= gap < max_side, cell_size > 0
  claim is_angle_up(result, rise, gap, cell_size)

  if rise <= 0 { return 0 }
  if gap == 0 { return right_angle }

  u16(
    angles.of_slope(rise, gap, F64(cell_size)) else panic("a ceiling is between level and overhead")
  )
}
