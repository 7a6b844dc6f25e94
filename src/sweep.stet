// Finds every cell's horizon in one direction, in time that's linear in the number of cells.
//
// Parallel lines are drawn so that each cell's center lies on one. A line is walked away from the
// edge that its cells look toward, keeping the upper convex hull of the ground that it has passed.
// A cell's horizon is then its neighbor on that hull.
//
// One pass reads the ground where the lines cross columns, or else where they cross rows. A crest
// can lie on either, so most slanting directions take a pass of each kind.

import ./angles { right_angle }
import ./compass { Offset, Step }
import ./hull { Hull, Point }
import ./margin
import ./sight { Sight }
import ./terrain { Side, Terrain, max_side, missing }

part proofs/frame, proofs/line

// What a cell sees in one direction.
pub data Horizon {
  // How far the skyline is above level, in hundredths of a degree, rounded up.
  angle: u16,
  // The sight line touches a missing cell, or leaves the map within the edge margin. So the true
  // skyline may be higher.
  is_uncertain: Bool,
}

// A Horizon in two bytes, since one is kept for every cell and direction. The flag is the low bit.
pub type Packed = u16

// Claims read one by these, which the code doesn't use.
pub spec fn angle_in(packed: Packed) -> Int { packed / 2 }
pub spec fn is_marked(packed: Packed) -> Bool { packed % 2 == 1 }

pub spec fn is_horizon(packed: Packed, sight: Sight, edge_margin: Int) -> Bool {
  sight.has_horizon(angle_in(packed), is_marked(packed), edge_margin)
}

fn pack(angle: Int, is_uncertain: Bool) -> Packed {
  require 0 <= angle <= right_angle

  u16(2 * angle + Int(is_uncertain))
}

pub fn unpack(packed: Packed) -> Horizon {
  claim result.angle == angle_in(packed) and result.is_uncertain == is_marked(packed)

  Horizon { angle: packed / 2, is_uncertain: packed % 2 == 1 }
}

// Returns the horizon of each cell, looking along `step`. It's uncertain if the sight line touches
// a missing cell, or if its last point on the map is less than `edge_margin` millimeters away.
pub fn sweep(terrain: Terrain, step: Step, edge_margin: Int) -> List<Packed> {
  proved require terrain.is_valid(), edge_margin >= 0
  claim result.size == terrain.elevations.size
  claim every cell, packed in result {
    is_horizon(packed, sight.from_cell(terrain, cell, step), edge_margin)
  }

  frame = Frame.new(terrain, step, step.paces(), edge_margin)
  first = sweep_frame(frame)
  if step.cross_paces() < 2 { return first }

  // The first pass has been beside every cell that this one reads, so its marks stand.
  crosswise = Frame.new(terrain, step, step.cross_paces(), 0)
  second = sweep_frame(crosswise)
  horizons = List.filled_by(first.size, cell => raised(first[cell], second[cell]))
  prove every cell, packed in horizons {
    is_horizon(packed, sight.from_cell(terrain, cell, step), edge_margin)
  } by {
    passes_make_horizon(frame, crosswise, cell, first[cell], second[cell], packed)
  }

  horizons
}

// Keeps a horizon's mark, and takes the other's angle if that's higher.
fn raised(packed: Packed, other: Packed) -> Packed {
  proved require angle_in(packed) <= right_angle, angle_in(other) <= right_angle

  horizon = unpack(packed)
  pack(max(horizon.angle, unpack(other).angle), horizon.is_uncertain)
}

// Makes one pass over the map.
fn sweep_frame(frame: Frame) -> List<Packed> {
  spec terrain = frame.terrain
  claim result.size == terrain.elevations.size
  claim every cell in 0..result.size { frame.is_right(result, cell) }

  // A missing cell is never visited, so it keeps this horizon, which no sun clears.
  var horizons = List.filled(frame.terrain.elevations.size, pack(right_angle, true))
  var hull = Hull.new()
  prove every cell in 0..horizons.size {
    if terrain.elevations[cell] == missing { frame.is_right(horizons, cell) }
  } by {
    hole_is_overhead(frame, cell)
  }

  prove every cell in 0..horizons.size { frame.has_line(frame.line_of(cell)) } by {
    cell_is_on_a_line(frame, cell)
  }

  for line in frame.first_line()..frame.last_line() + 1 {
    invariant every cell in 0..horizons.size {
      if terrain.elevations[cell] == missing or frame.line_of(cell) < line {
        frame.is_right(horizons, cell)
      }
    }

    sweep_line(frame, line, edit hull, edit horizons)
  }

  horizons
}

// One axis of the grid, numbered from the edge that the cells look toward.
type Axis {
  size: Side,
  origin: Int,    // What the first position adds to a cell's index.
  stride: Int,    // What each later position adds.
  reach: Offset,  // How many positions one Step covers.
}

fn Axis.new(size: Side, stride: Side, toward: Offset) -> Axis {
  if toward > 0 {
    Axis { size, origin: (size - 1) * stride, stride: -stride, reach: toward }
  } else {
    Axis { size, origin: 0, stride, reach: -toward }
  }
}

// The grid, turned so that all directions look alike. A line moves one cell `along` at a time. Its
// place `across` is counted in parts, of which a cell has `along.reach`, and at position `at` it's
// `line + at * across.reach`. The step and the edge margin are kept for the claims.
type Frame {
  terrain: Terrain,
  step: Step,
  edge_margin: Int,
  along: Axis,
  across: Axis,
  step_length: F64,
  margin_paces: Int,
}
  claim @terrain.is_valid()
  claim @along.reach >= 1 and @across.reach >= 0
  claim if @step.east.abs() == @along.reach {
    are_axes(@along, @across, @terrain, @step)
  } else {
    are_axes(@across, @along, @terrain, @step)
  }
  claim identical(@step_length, @step.length(@terrain.cell_size))
  claim every paces in 0..max_side {
    (paces < @margin_paces) == margin.is_within(paces, @step, @terrain.cell_size, @edge_margin)
  }

spec fn Axis.is_from(self, size: Int, stride: Int, toward: Int) -> Bool {
  @size == size
    and @reach == toward.abs()
    and (@origin, @stride) == if toward > 0 { ((size - 1) * stride, -stride) } else { (0, stride) }
}

spec fn are_axes(x: Axis, y: Axis, terrain: Terrain, step: Step) -> Bool {
  x.is_from(terrain.width, 1, step.east) and y.is_from(terrain.height, terrain.width, -step.north)
}

// Runs along the axis on which a step has that many paces.
fn Frame.new(terrain: Terrain, step: Step, paces: Int, edge_margin: Int) -> Frame {
  proved require terrain.is_valid(), edge_margin >= 0
  proved require paces >= 1, paces == step.east.abs() or paces == step.north.abs()
  claim result.is_of(terrain, step, paces) and result.edge_margin == edge_margin

  x = Axis.new(terrain.width, 1, step.east)
  y = Axis.new(terrain.height, terrain.width, -step.north)
  (along, across) = if x.reach == paces { (x, y) } else { (y, x) }
  step_length = step.length(terrain.cell_size)
  margin_paces = margin.in_paces(step, terrain.cell_size, edge_margin)
  Frame { terrain, step, edge_margin, along, across, step_length, margin_paces }
}

fn Frame.first_line(self) -> Int { -(@along.size - 1) * @across.reach }
fn Frame.last_line(self) -> Int { (@across.size - 1) * @along.reach }

// Returns the range of positions at which a line is over the map, without its end.
fn Frame.span(self, line: Int) -> (Int, Int) {
  proved require @has_line(line)
  claim @enters_at(line, result.0) and result.1 <= @along.size
  claim every at in 0..@along.size { (result.0 <= at < result.1) == @is_over_map(line, at) }

  if @across.reach == 0 { return (0, @along.size) }

  enters = (-line).ceil_div(@across.reach)
  leaves = (@last_line() - line) / @across.reach + 1
  (max(enters, 0), min(leaves, @along.size))
}

// A slanting line runs just outside the outermost centers before it comes onto the map at `start`,
// and there it can cross a missing cell too.
fn Frame.skirts_hole(self, line: Int, start: Int) -> Bool {
  proved require @has_line(line), @enters_at(line, start)
  claim result == any at in 0..start { @is_by_hole(line, at) }

  prove every at in 0..start {
    @is_by_hole(line, at) == (@place(line, at) > -@along.reach and @elevation(at, 0) == missing)
  } by {
    hole_is_on_edge(self, line, start, at)
  }

  for at in reverse 0..start {
    if line + at * @across.reach <= -@along.reach { break }
    if @terrain.elevations[@along.origin + at * @along.stride + @across.origin] == missing {
      return true
    }
  }

  false
}

// A diagonal line leaves a cell by a corner, where it touches two of that cell's neighbors.
fn Frame.grazes_hole(self, cell: Int, at: Int, lane: Int) -> Bool {
  proved require 0 <= at < @along.size, 0 <= lane < @across.size, cell == @cell(at, lane)
  claim result == @has_hole_at_corner(at, lane)

  @along.reach == @across.reach
    and ((at > 0 and @terrain.elevations[cell - @along.stride] == missing)
      or (lane > 0 and @terrain.elevations[cell - @across.stride] == missing))
}

fn sweep_line(frame: Frame, line: Int, edit hull: Hull, edit horizons: [Packed]) {
  proved require frame.has_line(line), horizons.size == frame.terrain.elevations.size

  claim frame.has_swept(old horizons, horizons, line, frame.along.size)

  Frame { along, across, step_length, margin_paces, .. } = frame
  elevations = frame.terrain.elevations
  parts = along.reach
  (start, end) = frame.span(line)
  place = line + start * across.reach

  // The line passes `part` parts beyond the center of `cell`, which is `lane` cells across.
  var lane = place / parts, part = place % parts
  var cell = along.origin + start * along.stride + across.origin + lane * across.stride
  lane_stride = across.reach / parts
  cell_stride = along.stride + lane_stride * across.stride
  part_stride = across.reach % parts
  var has_gap = frame.skirts_hole(line, start)
  hull.clear()
  prove every each in 0..horizons.size {
    if frame.line_of(each) == line { start <= frame.at_of(each) < end }
  } by {
    cell_is_on_a_line(frame, each)
  }

  for at in start..end {
    invariant cell == frame.cell(at, lane) and 0 <= part < parts
    invariant has_gap == any earlier in 0..at { frame.is_by_hole(line, earlier) }

    // The hull has had all the ground so far, and the cells that were passed have their horizons.
    invariant frame.is_profile(hull.passed, line, start, at)
    invariant frame.has_swept(old horizons, horizons, line, at)

    proof line_passes(Walk { frame, line, start, at, lane }, part)
    proof hole_is_under(frame, line, at)
    near = elevations[cell]
    far = if part == 0 { near } else { elevations[cell + across.stride] }
    if near == missing or far == missing {
      prove frame.under(line, at) is none
      has_gap = true
    } else {
      // Heights are multiplied by `parts`, so that they're whole numbers between cells too.
      point = Point { at, height: Int(near) * (parts - part) + Int(far) * part }
      prove frame.under(line, at) == point.height
      spec passed = hull.passed
      peak = hull.advance(point)
      if part == 0 {
        has_gap = has_gap or frame.grazes_hole(cell, at, lane)
        is_uncertain = has_gap or at - start < margin_paces
        angle = skyline_angle(peak, point, step_length)
        prove frame.finds(cell, angle, is_uncertain) by {
          spec walk = Walk { frame, line, start, at, lane }
          mark_is_right(walk)
          angle_is_right(walk, passed, point, peak, angle)
        }

        horizons[cell] = pack(angle, is_uncertain)
      }
    }

    cell += cell_stride
    lane += lane_stride
    part += part_stride
    if part >= parts {
      (cell, lane, part) = (cell + across.stride, lane + 1, part - parts)
    }
  }
}

fn skyline_angle(highest: Point?, eye: Point, step_length: F64) -> Int {
  claim is_angle_to(result, highest, eye, step_length)

  peak = highest else return 0
  if peak.height <= eye.height { return 0 }

  // The rise and the run are both too large by the parts in a cell, which leaves their ratio alone.
  angles.of_slope(peak.height - eye.height, eye.at - peak.at, step_length)
    else panic("a skyline is between level and overhead")
}
