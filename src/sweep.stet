// Finds every cell's horizon in one direction, in time that's linear in the number of cells.
//
// Parallel lines are drawn so that each cell's center lies on one. A line is walked away from the
// edge that its cells look toward, keeping the upper convex hull of the ground that it has passed.
// A cell's horizon is then its neighbor on that hull.
//
// One pass reads the ground where the lines cross columns, or else where they cross rows. A crest
// can lie on either, so most slanting directions take a pass of each kind.
//
// The same pass finds the holes in each cell's wedge, which lies to the right of its sight line and
// to the left of its line in the next direction. The lines are walked from right to left, so all
// the holes on earlier lines meet the first condition. If any of them meets the second, the one
// that's leftmost in the next direction does, and so that's the only one that's kept.

import ./angles { right_angle }
import ./compass { Offset, Step }
import ./hull { Height, Hull, Point }
import ./margin
import ./packing { Packed, angle_in, is_marked, is_wedge_marked, pack, raised }
import ./sight { Sight }
import ./terrain { Side, Terrain, max_side, missing }

part sweep/frame, sweep/line
part proofs/frame, proofs/line, proofs/wedge

pub spec fn is_horizon(packed: Packed, sight: Sight, next: Step, edge_margin: Int) -> Bool {
  require sight.terrain.width > 0

  sight.has_horizon(angle_in(packed), is_marked(packed), edge_margin)
    and sight.has_wedge(next, is_wedge_marked(packed))
}

// Returns the horizon of each cell, looking along `step`. It's uncertain if the sight line touches
// a missing cell, or if its last point on the map is less than `edge_margin` millimeters away.
// Its wedge reaches clockwise as far as `next`.
pub fn sweep(terrain: Terrain, step: Step, next: Step, edge_margin: Int) -> List<Packed> {
  proved require terrain.is_valid(), edge_margin >= 0, step.turn_to(next) >= 0
  claim result.size == terrain.elevations.size
  claim every cell, packed in result {
    is_horizon(packed, sight.from_cell(terrain, cell, step), next, edge_margin)
  }

  frame = Frame.new(terrain, step, next, step.paces(), edge_margin)
  first = sweep_frame(frame)
  if step.cross_paces() < 2 { return first }

  // The first pass has been beside every cell that this one reads, so its marks stand.
  crosswise = Frame.new(terrain, step, next, step.cross_paces(), 0)
  second = sweep_frame(crosswise)
  horizons = List.filled_by(first.size, cell => raised(first[cell], second[cell]))
  prove every cell, packed in horizons {
    is_horizon(packed, sight.from_cell(terrain, cell, step), next, edge_margin)
  } by {
    passes_make_horizon(frame, crosswise, cell, first[cell], second[cell], packed)
  }

  horizons
}

// This drift is to the right of every cell, so it stands for the leftmost hole until one is met.
const far_right = Int.max_value()

// Makes one pass over the map.
fn sweep_frame(frame: Frame) -> List<Packed> {
  spec terrain = frame.terrain
  claim result.size == terrain.elevations.size
  claim every cell in 0..result.size { frame.is_correct(result, cell) }

  // A missing cell is never visited, so it keeps this horizon, which no sun clears.
  var horizons = List.filled(frame.terrain.elevations.size, pack(right_angle, true, false))
  var hull = Hull.new()
  prove every cell in 0..horizons.size {
    if terrain.elevations[cell] == missing { frame.is_correct(horizons, cell) }
  } by {
    hole_is_overhead(frame, cell)
  }

  prove every cell in 0..horizons.size { frame.has_line(frame.line_of(cell)) } by {
    cell_is_on_a_line(frame, cell)
  }

  var leftmost_hole = far_right
  for turn in 0..frame.last_line() - frame.first_line() + 1 {
    invariant every cell in 0..horizons.size {
      if terrain.elevations[cell] == missing or frame.turn_of(frame.line_of(cell)) < turn {
        frame.is_correct(horizons, cell)
      }
    }

    invariant frame.is_leftmost_hole(leftmost_hole, turn, 0)

    line = if frame.runs_rightward { frame.last_line() - turn } else { frame.first_line() + turn }
    leftmost_hole = sweep_line(frame, line, leftmost_hole, edit hull, edit horizons)
  }

  horizons
}
