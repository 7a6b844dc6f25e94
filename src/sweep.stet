// Finds every cell's horizon in one direction, in time that's linear in the number of cells.
//
// Parallel lines are drawn so that each cell's center lies on one. A line is walked away from the
// edge that its cells look toward, keeping the upper convex hull of the ground that it has passed.
// A cell's horizon is then its neighbor on that hull.
//
// One pass reads the ground where the lines cross columns, or else where they cross rows. A crest
// can lie on either, so most slanting directions take a pass of each kind.
//
// The same pass finds the holes in each cell's wedge, which lies to the right of its sight line and
// to the left of its line in the next direction. The lines are walked from right to left, so all
// the holes on earlier lines meet the first condition. If any of them meets the second, the one
// that's leftmost in the next direction does, and so that's the only one that's kept.

import ./angles { right_angle }
import ./compass { Offset, Step }
import ./hull { Height, Hull, Point }
import ./margin
import ./packing { Packed, angle_in, is_marked, is_wedge_marked, pack, raised }
import ./sight { Sight }
import ./terrain { Side, Terrain, max_side, missing }

part proofs/frame, proofs/line, proofs/wedge

pub spec fn is_horizon(packed: Packed, sight: Sight, next: Step, edge_margin: Int) -> Bool {
  require sight.terrain.width > 0

  sight.has_horizon(angle_in(packed), is_marked(packed), edge_margin)
    and sight.has_wedge(next, is_wedge_marked(packed))
}

// Returns the horizon of each cell, looking along `step`. It's uncertain if the sight line touches
// a missing cell, or if its last point on the map is less than `edge_margin` millimeters away.
// Its wedge reaches clockwise as far as `next`.
pub fn sweep(terrain: Terrain, step: Step, next: Step, edge_margin: Int) -> List<Packed> {
  proved require terrain.is_valid(), edge_margin >= 0, step.turn_to(next) >= 0
  claim result.size == terrain.elevations.size
  claim every cell, packed in result {
    is_horizon(packed, sight.from_cell(terrain, cell, step), next, edge_margin)
  }

  frame = Frame.new(terrain, step, next, step.paces(), edge_margin)
  first = sweep_frame(frame)
  if step.cross_paces() < 2 { return first }

  // The first pass has been beside every cell that this one reads, so its marks stand.
  crosswise = Frame.new(terrain, step, next, step.cross_paces(), 0)
  second = sweep_frame(crosswise)
  horizons = List.filled_by(first.size, cell => raised(first[cell], second[cell]))
  prove every cell, packed in horizons {
    is_horizon(packed, sight.from_cell(terrain, cell, step), next, edge_margin)
  } by {
    passes_make_horizon(frame, crosswise, cell, first[cell], second[cell], packed)
  }

  horizons
}

// This drift is to the right of every cell, so it stands for the leftmost hole until one is met.
const far_right = Int.max_value()

// Makes one pass over the map.
fn sweep_frame(frame: Frame) -> List<Packed> {
  spec terrain = frame.terrain
  claim result.size == terrain.elevations.size
  claim every cell in 0..result.size { frame.is_correct(result, cell) }

  // A missing cell is never visited, so it keeps this horizon, which no sun clears.
  var horizons = List.filled(frame.terrain.elevations.size, pack(right_angle, true, false))
  var hull = Hull.new()
  prove every cell in 0..horizons.size {
    if terrain.elevations[cell] == missing { frame.is_correct(horizons, cell) }
  } by {
    hole_is_overhead(frame, cell)
  }

  prove every cell in 0..horizons.size { frame.has_line(frame.line_of(cell)) } by {
    cell_is_on_a_line(frame, cell)
  }

  var leftmost_hole = far_right
  for turn in 0..frame.last_line() - frame.first_line() + 1 {
    invariant every cell in 0..horizons.size {
      if terrain.elevations[cell] == missing or frame.turn_of(frame.line_of(cell)) < turn {
        frame.is_correct(horizons, cell)
      }
    }

    invariant frame.is_leftmost_hole(leftmost_hole, turn, 0)

    line = if frame.runs_rightward { frame.last_line() - turn } else { frame.first_line() + turn }
    leftmost_hole = sweep_line(frame, line, leftmost_hole, edit hull, edit horizons)
  }

  horizons
}

// One axis of the grid, numbered from the edge that the cells look toward.
type Axis {
  size: Side,
  origin: Int,    // What the first position adds to a cell's index.
  stride: Int,    // What each later position adds.
  reach: Offset,  // How many positions one Step covers.
  drift: Offset,  // How far each position moves a cell to the right, in the next direction.
}

fn Axis.new(size: Side, stride: Side, toward: Offset, drift: Offset) -> Axis {
  if toward > 0 {
    Axis { size, origin: (size - 1) * stride, stride: -stride, reach: toward, drift: -drift }
  } else {
    Axis { size, origin: 0, stride, reach: -toward, drift }
  }
}

// The grid, turned so that all directions look alike. A line moves one cell `along` at a time. Its
// place `across` is counted in parts, of which a cell has `along.reach`, and at position `at` it's
// `line + at * across.reach`. The steps and the edge margin are kept for the claims.
type Frame {
  terrain: Terrain,
  step: Step,
  next: Step,
  edge_margin: Int,
  along: Axis,
  across: Axis,
  runs_rightward: Bool,  // Each line is to the right of the one that's numbered before it.
  step_length: F64,
  margin_paces: Int,
}
  claim @terrain.is_valid()
  claim @along.reach >= 1 and @across.reach >= 0
  claim @along.reach * @along.drift + @across.reach * @across.drift >= 0
  claim if @step.east.abs() == @along.reach {
    are_axes(@along, @across, @terrain, @step, @next)
  } else {
    are_axes(@across, @along, @terrain, @step, @next)
  }
  claim @runs_rightward
    == (@across.stride * (if @is_along_rows() { @step.east } else { @step.north }) > 0)
  claim identical(@step_length, @step.length(@terrain.cell_size))
  claim every paces in 0..max_side {
    (paces < @margin_paces) == margin.is_within(paces, @step, @terrain.cell_size, @edge_margin)
  }

spec fn Axis.is_from(self, size: Int, stride: Int, toward: Int, drift: Int) -> Bool {
  @size == size
    and @reach == toward.abs()
    and (@origin, @stride) == if toward > 0 { ((size - 1) * stride, -stride) } else { (0, stride) }
    and @drift == if toward > 0 { -drift } else { drift }
}

spec fn are_axes(x: Axis, y: Axis, terrain: Terrain, step: Step, next: Step) -> Bool {
  x.is_from(terrain.width, 1, step.east, next.north)
    and y.is_from(terrain.height, terrain.width, -step.north, next.east)
}

// Runs along the axis on which a step has that many paces.
fn Frame.new(terrain: Terrain, step: Step, next: Step, paces: Int, edge_margin: Int) -> Frame {
  proved require terrain.is_valid(), edge_margin >= 0, step.turn_to(next) >= 0
  proved require paces >= 1, paces == step.east.abs() or paces == step.north.abs()
  claim result.is_of(terrain, step, paces)
    and result.next == next
    and result.edge_margin == edge_margin

  x = Axis.new(terrain.width, 1, step.east, next.north)
  y = Axis.new(terrain.height, terrain.width, -step.north, next.east)
  (along, across, heading) = if x.reach == paces { (x, y, step.east) } else { (y, x, step.north) }
  runs_rightward = across.stride * heading > 0
  step_length = step.length(terrain.cell_size)
  margin_paces = margin.in_paces(step, terrain.cell_size, edge_margin)
  Frame {
    terrain,
    step,
    next,
    edge_margin,
    along,
    across,
    runs_rightward,
    step_length,
    margin_paces,
  }
}

fn Frame.first_line(self) -> Int { -(@along.size - 1) * @across.reach }
fn Frame.last_line(self) -> Int { (@across.size - 1) * @along.reach }

// Returns the range of positions at which a line is over the map, without its end.
fn Frame.span(self, line: Int) -> (Int, Int) {
  proved require @has_line(line)
  claim @enters_at(line, result.0) and result.1 <= @along.size
  claim every at in 0..@along.size { (result.0 <= at < result.1) == @is_over_map(line, at) }
  claim every cell in 0..@terrain.elevations.size {
    if @line_of(cell) == line { result.0 <= @at_of(cell) < result.1 }
  } by {
    cell_is_on_a_line(self, cell)
  }

  if @across.reach == 0 { return (0, @along.size) }

  enters = (-line).ceil_div(@across.reach)
  leaves = (@last_line() - line) / @across.reach + 1
  (max(enters, 0), min(leaves, @along.size))
}

// A slanting line runs just outside the outermost centers before it comes onto the map at `start`,
// and there it can cross a missing cell too.
fn Frame.skirts_hole(self, line: Int, start: Int) -> Bool {
  proved require @has_line(line), @enters_at(line, start)
  claim result == any at in 0..start { @is_by_hole(line, at) }

  prove every at in 0..start {
    @is_by_hole(line, at) == (@place(line, at) > -@along.reach and @elevation(at, 0) == missing)
  }

  for at in reverse 0..start {
    if line + at * @across.reach <= -@along.reach { break }
    if @terrain.elevations[@along.origin + at * @along.stride + @across.origin] == missing {
      return true
    }
  }

  false
}

// A diagonal line leaves a cell by a corner, where it touches two of that cell's neighbors.
fn Frame.grazes_hole(self, line: Int, at: Int, cell: Int) -> Bool {
  spec lane = @place(line, at) / @along.reach
  proved require @is_over_map(line, at), @place(line, at) == lane * @along.reach
  proved require cell == @cell(at, lane)
  claim result == @has_hole_at_corner(at, lane)

  @along.reach == @across.reach
    and ((at > 0 and @terrain.elevations[cell - @along.stride] == missing)
      or (line + at * @across.reach > 0 and @terrain.elevations[cell - @across.stride] == missing))
}

// Where a line is at one position. It passes `part` parts beyond the center of `cell`. The strides
// are what each position adds, so that moving on needs no division.
data Cursor {
  cell: Int,
  part: Int,
  cell_stride: Int,
  part_stride: Int,
  line: ProofOnly<Int>,
  at: ProofOnly<Int>,
}

fn Cursor.is_on_center(self) -> Bool { @part == 0 }

inline fn Frame.cursor_at(self, line: Int, at: Int) -> Cursor {
  proved require @has_line(line), @enters_at(line, at), at <= @along.size
  claim @has_cursor(result) and result.line == line and result.at == at

  parts = @along.reach
  place = line + at * @across.reach
  prove 0 <= place <= 1 << 31 and place / parts <= 1 << 31  // So the index below can't overflow.
  Cursor {
    cell: @along.origin + at * @along.stride + @across.origin + place / parts * @across.stride,
    part: place % parts,
    cell_stride: @along.stride + @across.reach / parts * @across.stride,
    part_stride: @across.reach % parts,
    line: proof_only(line),
    at: proof_only(at),
  }
}

inline fn Cursor.advance(edit self, frame: Frame) {
  proved require frame.has_cursor(self), frame.is_over_map(@line, @at)
  claim frame.has_cursor(self) and @line == old @line and @at == old @at + 1

  prove @cell.abs() <= 1 << 56 and @cell_stride.abs() <= 1 << 56  // So the sums can't overflow.
  proof parts_carry(frame.place(@line, @at), frame.across.reach, frame.along.reach)
  @at = proof_only(@at + 1)
  @cell += @cell_stride
  @part += @part_stride
  if @part >= frame.along.reach {
    @cell += frame.across.stride
    @part -= frame.along.reach
  }
}

// Returns the height of the ground under the line, or none by a hole. It's multiplied by the parts
// in a cell, so that it's a whole number between cells too.
inline fn Cursor.height(self, frame: Frame) -> Height? {
  proved require frame.has_cursor(self), frame.is_over_map(@line, @at)
  claim result == frame.under(@line, @at)

  near = frame.terrain.elevations[@cell]
  if near == missing { return none }
  if @is_on_center() { return Int(near) * frame.along.reach }

  proof cell_is_on_map(frame, @at, frame.place(@line, @at) / frame.along.reach + 1)
  far = frame.terrain.elevations[@cell + frame.across.stride]
  if far == missing { return none }
  Int(near) * (frame.along.reach - @part) + Int(far) * @part
}

// Tells which of a line's cells have a hole in their wedge. It goes by a point's drift, which is
// how far it is to the right, as you look in the next direction.
data Wedges {
  first_drift: Int,    // The line's drift at position 0.
  drift_stride: Int,   // What each later position adds.
  earlier_hole: Int,   // The least drift of any hole on the earlier lines.
  leftmost_hole: Int,  // The same, with this line's holes so far.
  has_met_hole: Bool = false,
}

inline fn Wedges.new(frame: Frame, line: Int, earlier_hole: Int) -> Wedges {
  Frame { along, across, .. } = frame
  Wedges {
    first_drift: line * across.drift,
    drift_stride: along.reach * along.drift + across.reach * across.drift,
    earlier_hole,
    leftmost_hole: earlier_hole,
  }
}

inline fn Wedges.drift(self, at: Int) -> Int { @first_drift + at * @drift_stride }
inline fn Wedges.has_hole(self, at: Int) -> Bool { @earlier_hole < @drift(at) }

// Drift never falls along a line, so only its first hole can be the leftmost.
inline fn Wedges.add_hole(edit self, at: Int) {
  if @has_met_hole { return }

  @leftmost_hole = min(@leftmost_hole, @drift(at))
  @has_met_hole = true
}

// Gives each known cell on one line its horizon. `earlier_hole` is the least drift of any hole on
// the earlier lines, and this returns the same for the next line.
fn sweep_line(
  frame: Frame,
  line: Int,
  earlier_hole: Int,
  edit hull: Hull,
  edit horizons: [Packed],
) -> Int {
  spec turn = frame.turn_of(line)
  proved require frame.has_line(line), horizons.size == frame.terrain.elevations.size
  proved require frame.is_leftmost_hole(earlier_hole, turn, 0)

  claim frame.has_swept(old horizons, horizons, line, frame.along.size)
  claim frame.is_leftmost_hole(result, turn + 1, 0)

  Frame { step_length, margin_paces, .. } = frame
  (start, end) = frame.span(line)
  var cursor = frame.cursor_at(line, start), wedges = Wedges.new(frame, line, earlier_hole)
  var has_passed_hole = frame.skirts_hole(line, start)
  hull.clear()
  for at in start..end {
    invariant frame.has_cursor(cursor) and cursor.line == line and cursor.at == at
    invariant has_passed_hole == any earlier in 0..at { frame.is_by_hole(line, earlier) }
    invariant frame.is_leftmost_hole(wedges.leftmost_hole, turn, at)
    invariant if wedges.has_met_hole { wedges.leftmost_hole <= frame.drift(line, at) }

    // The hull has had all the ground so far, and the cells that were passed have their horizons.
    invariant frame.is_profile(hull.passed, line, start, at)
    invariant frame.has_swept(old horizons, horizons, line, at)

    spec walk = Walk { frame, line, start, at, lane: frame.place(line, at) / frame.along.reach }

    proof line_passes(walk, cursor.part)
    proof leftmost_moves_on(walk, cursor.part, wedges.leftmost_hole)
    proof hole_is_under(frame, line, at)
    if cursor.height(frame) is some(height) {
      spec passed = hull.passed
      eye = Point { at, height }
      peak = hull.advance(eye)
      if cursor.is_on_center() {
        has_passed_hole = has_passed_hole or frame.grazes_hole(line, at, cursor.cell)
        is_uncertain = has_passed_hole or at - start < margin_paces
        angle = skyline_angle(peak, eye, step_length)
        prove frame.finds(cursor.cell, angle, is_uncertain) by {
          mark_is_correct(walk)
          angle_is_correct(walk, passed, eye, peak, angle)
        }

        prove frame.sight(cursor.cell).has_wedge(frame.next, wedges.has_hole(at)) by {
          wedge_is_correct(frame, cursor.cell, earlier_hole)
        }

        horizons[cursor.cell] = pack(angle, is_uncertain, wedges.has_hole(at))
      }
    } else {
      prove if cursor.is_on_center() { frame.terrain.elevations[cursor.cell] == missing }
      has_passed_hole = true
      if cursor.is_on_center() { wedges.add_hole(at) }
    }

    cursor.advance(frame)
  }

  proof leftmost_stays(frame, wedges.leftmost_hole, line, start, end)
  wedges.leftmost_hole
}

fn skyline_angle(highest: Point?, eye: Point, step_length: F64) -> Int {
  claim is_angle_to(result, highest, eye, step_length)

  peak = highest else return 0
  if peak.height <= eye.height { return 0 }

  // The rise and the run are both too large by the parts in a cell, which leaves their ratio alone.
  angles.of_slope(peak.height - eye.height, eye.at - peak.at, step_length)
    else panic("a skyline is between level and overhead")
}
