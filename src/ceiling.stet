// Works out how high unknown ground could look, given a ceiling that none of it exceeds.

import ./angles { right_angle }
import ./compass { Offset, Step }
import ./fan { Fan, no_hole }
import ./margin
import ./terrain { Side, Terrain, max_side, missing }

// The ground slopes evenly from a known cell into the unknown ground beside it. So a ceiling only
// holds for that slope if it's no lower than the cell.
pub fn is_too_low(terrain: Terrain, edge_margin: Int, ceiling: i32) -> Bool {
  proved require terrain.is_valid()

  for y in 0..terrain.height {
    for x in 0..terrain.width {
      if terrain.elevations[y * terrain.width + x] > ceiling
          and borders_unknown(terrain, x, y, edge_margin) {
        return true
      }
    }
  }

  false
}

fn borders_unknown(terrain: Terrain, x: Size, y: Size, edge_margin: Int) -> Bool {
  proved require terrain.is_valid()

  [(x - 1, y), (x + 1, y), (x, y - 1), (x, y + 1)].any(((column, row)) => {
    neighbor = terrain.cell_at(column, row) else return edge_margin > 0
    terrain.elevations[neighbor] == missing
  })
}

// Returns each cell's angle up to the ceiling, at the nearest unknown ground in its fan. A cell
// that's missing, or that has no such ground, needs no angle, and gets one that no sun clears.
pub fn angles_in(terrain: Terrain, fan: Fan, edge_margin: Int, ceiling: i32) -> List<u16> {
  proved require terrain.is_valid(), edge_margin >= 0

  paces_to_holes = fan.paces_to_holes(terrain)
  left_margin = margin.in_paces(fan.left, terrain.cell_size, edge_margin)
  right_margin = margin.in_paces(fan.right, terrain.cell_size, edge_margin)
  var found = List.filled(terrain.elevations.size, u16(right_angle))
  for y in 0..terrain.height {
    for x in 0..terrain.width {
      cell = y * terrain.width + x
      if terrain.elevations[cell] == missing { continue }

      to_hole = if paces_to_holes[cell] == no_hole { no_gap } else { Int(paces_to_holes[cell]) - 1 }
      to_left_edge = gap_to_edge(terrain, x, y, fan.left, left_margin)
      to_right_edge = gap_to_edge(terrain, x, y, fan.right, right_margin)
      gap = min(to_hole, min(to_left_edge, to_right_edge))
      if gap != no_gap {
        found[cell] = angle_up(Int(ceiling) - terrain.elevations[cell], gap, terrain.cell_size)
      }
    }
  }

  found
}

// A gap is the whole columns or rows before some unknown ground. This is wider than any.
const no_gap = max_side

// Returns the paces that a sight line takes on the map, or `no_gap` if they reach the margin.
fn gap_to_edge(terrain: Terrain, x: Int, y: Int, step: Step, margin_paces: Int) -> Int {
  proved require terrain.is_valid(), 0 <= x < terrain.width, 0 <= y < terrain.height

  paces = min(
    paces_on_axis(x, terrain.width, step.east, step),
    paces_on_axis(y, terrain.height, -step.north, step),
  )

  if paces < margin_paces { paces } else { no_gap }
}

// The same for one axis, on which a step moves by `toward`.
fn paces_on_axis(position: Int, size: Side, toward: Offset, step: Step) -> Int {
  proved require 0 <= position < size

  if toward == 0 { return no_gap }

  room = if toward > 0 { size - 1 - position } else { position }
  room * step.paces() / toward.abs()
}

fn angle_up(rise: Int, gap: Int, cell_size: Int) -> u16 {
  if rise <= 0 { return 0 }
  if gap == 0 { return right_angle }

  u16(
    angles.of_slope(rise, gap, F64(cell_size)) else panic("a ceiling is between level and overhead")
  )
}
