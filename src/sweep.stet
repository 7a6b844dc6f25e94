// Finds every cell's horizon in one direction, in time that's linear in the number of cells.
//
// Parallel lines are drawn so that each cell's center lies on one. A line is walked away from the
// edge that its cells look toward, keeping the upper convex hull of the ground that it has passed.
// A cell's horizon is then its neighbor on that hull.

import ./angles { right_angle }
import ./compass { Step }
import ./hull { Hull, Point }
import ./margin
import ./sight { Sight }
import ./terrain { Terrain, max_side, missing }

part proofs/frame

// What a cell sees in one direction.
pub data Horizon {
  // How far the skyline is above level, in hundredths of a degree, rounded up.
  angle: u16,
  // The sight line crosses a missing cell, or leaves the map within the edge margin. So the true
  // skyline may be higher.
  is_uncertain: Bool,
}

// A Horizon in two bytes, since one is kept for every cell and direction. The flag is the low bit.
pub type Packed = u16

fn pack(angle: Int, is_uncertain: Bool) -> Packed { u16(2 * angle + Int(is_uncertain)) }

pub fn unpack(packed: Packed) -> Horizon {
  Horizon { angle: packed / 2, is_uncertain: packed % 2 == 1 }
}

// Returns the horizon of each cell, looking along `step`. It's uncertain if the sight line crosses
// a missing cell, or if its last point on the map is less than `edge_margin` millimeters away.
pub fn sweep(terrain: Terrain, step: Step, edge_margin: Int) -> List<Packed> {
  require terrain.problem() is none
  claim result.size == terrain.elevations.size

  // A missing cell is never visited, so it keeps this horizon, which no sun clears.
  var horizons = List.filled(terrain.elevations.size, pack(right_angle, true))
  var hull = Hull.new()
  frame = Frame.new(terrain, step, edge_margin)
  for line in frame.first_line()..=frame.last_line() {
    sweep_line(frame, line, edit hull, edit horizons)
  }

  horizons
}

// One axis of the grid, numbered from the edge that the cells look toward.
type Axis {
  size: Int,
  origin: Int,  // What the first position adds to a cell's index.
  stride: Int,  // What each later position adds.
  reach: Int,   // How many positions one Step covers.
}

fn Axis.new(size: Int, stride: Int, toward: Int) -> Axis {
  if toward > 0 {
    Axis { size, origin: (size - 1) * stride, stride: -stride, reach: toward }
  } else {
    Axis { size, origin: 0, stride, reach: -toward }
  }
}

// The grid, turned so that all directions look alike. A line moves one cell `along` at a time, and
// at most one cell `across`. Its place across is counted in parts, of which a cell has
// `along.reach`, and at position `at` it's `line + at * across.reach`.
type Frame {
  terrain: Terrain,
  step: Step,
  edge_margin: Int,
  along: Axis,
  across: Axis,
  step_length: F64,
  margin_paces: Int,
}
  claim @terrain.is_valid()
  claim @along.reach == @step.paces() and 0 <= @across.reach <= @along.reach
  claim if @step.east.abs() >= @step.north.abs() {
    are_axes(@along, @across, @terrain, @step)
  } else {
    are_axes(@across, @along, @terrain, @step)
  }
  claim identical(@step_length, @step.length(@terrain.cell_size))
  claim every paces in 0..max_side {
    (paces < @margin_paces) == margin.is_within(paces, @step, @terrain.cell_size, @edge_margin)
  }

spec fn Axis.is_from(self, size: Int, stride: Int, toward: Int) -> Bool {
  @size == size
    and @reach == toward.abs()
    and (@origin, @stride) == if toward > 0 { ((size - 1) * stride, -stride) } else { (0, stride) }
}

spec fn are_axes(x: Axis, y: Axis, terrain: Terrain, step: Step) -> Bool {
  x.is_from(terrain.width, 1, step.east) and y.is_from(terrain.height, terrain.width, -step.north)
}

fn Frame.new(terrain: Terrain, step: Step, edge_margin: Int) -> Frame {
  proved require terrain.is_valid()

  x = Axis.new(terrain.width, 1, step.east)
  y = Axis.new(terrain.height, terrain.width, -step.north)
  (along, across) = if x.reach >= y.reach { (x, y) } else { (y, x) }
  step_length = step.length(terrain.cell_size)
  margin_paces = margin.in_paces(step, terrain.cell_size, edge_margin)
  Frame { terrain, step, edge_margin, along, across, step_length, margin_paces }
}

fn Frame.first_line(self) -> Int { -(@along.size - 1) * @across.reach }
fn Frame.last_line(self) -> Int { (@across.size - 1) * @along.reach }

// Returns the range of positions at which a line is over the map, without its end.
fn Frame.span(self, line: Int) -> (Int, Int) {
  if @across.reach == 0 { return (0, @along.size) }

  enters = (-line).ceil_div(@across.reach)
  leaves = (@last_line() - line) / @across.reach + 1
  (max(enters, 0), min(leaves, @along.size))
}

fn sweep_line(frame: Frame, line: Int, edit hull: Hull, edit horizons: [Packed]) {
  Frame { along, across, step_length, margin_paces, .. } = frame
  elevations = frame.terrain.elevations
  parts = along.reach
  (start, end) = frame.span(line)
  place = line + start * across.reach

  // The line passes `part` parts beyond the center of `cell`.
  var cell = along.origin + start * along.stride + across.origin + place / parts * across.stride
  var part = place % parts
  var has_gap = false
  hull.clear()
  for at in start..end {
    near = elevations[cell]
    far = if part == 0 { near } else { elevations[cell + across.stride] }
    if near == missing or far == missing {
      has_gap = true
    } else {
      // Heights are multiplied by `parts`, so that they're whole numbers between cells too.
      point = Point { at, height: Int(near) * (parts - part) + Int(far) * part }
      peak = hull.advance(point)
      if part == 0 {
        is_uncertain = has_gap or at - start < margin_paces
        horizons[cell] = pack(skyline_angle(peak, point, step_length), is_uncertain)
      }
    }

    cell += along.stride
    part += across.reach
    if part >= parts { (cell, part) = (cell + across.stride, part - parts) }
  }
}

fn skyline_angle(highest: Point?, eye: Point, step_length: F64) -> Int {
  peak = highest else return 0
  if peak.height <= eye.height { return 0 }

  // The rise and the run are both too large by the parts in a cell, which leaves their ratio alone.
  angles.of_slope(peak.height - eye.height, eye.at - peak.at, step_length)
    else panic("a skyline is between level and overhead")
}
