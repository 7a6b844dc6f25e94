// Walks one line of a pass.

part of sweep

// Gives each known cell on one line its horizon. `earlier_hole` is the least drift of any hole on
// the earlier lines, and this returns the same for the next line.
fn sweep_line(
  frame: Frame,
  line: Int,
  earlier_hole: Int,
  edit hull: Hull,
  edit horizons: [Packed],
) -> Int {
  spec turn = frame.turn_of(line)
  proved require frame.has_line(line), horizons.size == frame.terrain.elevations.size
  proved require frame.is_leftmost_hole(earlier_hole, turn, 0)

  claim frame.has_swept(old horizons, horizons, line, frame.along.size)
  claim frame.is_leftmost_hole(result, turn + 1, 0)

  Frame { step_length, margin_paces, .. } = frame
  (start, end) = frame.span(line)
  var cursor = frame.cursor_at(line, start), wedges = Wedges.new(frame, line, earlier_hole)
  var has_passed_hole = frame.skirts_hole(line, start)
  hull.clear()
  for at in start..end {
    invariant frame.has_cursor(cursor) and cursor.line == line and cursor.at == at
    invariant has_passed_hole == any earlier in 0..at { frame.is_by_hole(line, earlier) }
    invariant frame.is_leftmost_hole(wedges.leftmost_hole, turn, at)
    invariant if wedges.has_met_hole { wedges.leftmost_hole <= frame.drift(line, at) }

    // The hull has had all the ground so far, and the cells that were passed have their horizons.
    invariant frame.is_profile(hull.passed, line, start, at)
    invariant frame.has_swept(old horizons, horizons, line, at)

    spec walk = Walk { frame, line, start, at, lane: frame.place(line, at) / frame.along.reach }
    proof line_passes(walk, cursor.part)
    proof leftmost_moves_on(walk, cursor.part, wedges.leftmost_hole)
    proof hole_is_under(frame, line, at)

    if cursor.height(frame) is some(height) {
      spec passed = hull.passed
      eye = Point { at, height }
      peak = hull.advance(eye)
      if cursor.is_on_center() {
        has_passed_hole = has_passed_hole or frame.grazes_hole(line, at, cursor.cell)
        is_uncertain = has_passed_hole or at - start < margin_paces
        angle = skyline_angle(peak, eye, step_length)
        proof sight_is_found(walk, passed, eye, peak, angle, is_uncertain)
        proof wedge_is_correct(frame, cursor.cell, earlier_hole)
        horizons[cursor.cell] = pack(angle, is_uncertain, wedges.has_hole(at))
      }
    } else {
      prove if cursor.is_on_center() { frame.terrain.elevations[cursor.cell] == missing }
      has_passed_hole = true
      if cursor.is_on_center() { wedges.add_hole(at) }
    }

    cursor.advance(frame)
  }

  proof leftmost_stays(frame, wedges.leftmost_hole, line, start, end)
  wedges.leftmost_hole
}

fn skyline_angle(highest: Point?, eye: Point, step_length: F64) -> Int {
  claim is_angle_to(result, highest, eye, step_length)

  peak = highest else return 0
  if peak.height <= eye.height { return 0 }

  // The rise and the run are both too large by the parts in a cell, which leaves their ratio alone.
  angles.of_slope(peak.height - eye.height, eye.at - peak.at, step_length)
    else panic("a skyline is between level and overhead")
}

// Where a line is at one position. It passes `part` parts beyond the center of `cell`. The strides
// are what each position adds, so that moving on needs no division.
data Cursor {
  cell: Int,
  part: Int,
  cell_stride: Int,
  part_stride: Int,
  line: ProofOnly<Int>,
  at: ProofOnly<Int>,
}

fn Cursor.is_on_center(self) -> Bool { @part == 0 }

inline fn Frame.cursor_at(self, line: Int, at: Int) -> Cursor {
  proved require @has_line(line), @enters_at(line, at), at <= @along.size
  claim @has_cursor(result) and result.line == line and result.at == at

  parts = @along.reach
  place = line + at * @across.reach
  prove 0 <= place <= 1 << 31 and place / parts <= 1 << 31  // So the index below can't overflow.
  Cursor {
    cell: @along.origin + at * @along.stride + @across.origin + place / parts * @across.stride,
    part: place % parts,
    cell_stride: @along.stride + @across.reach / parts * @across.stride,
    part_stride: @across.reach % parts,
    line: proof_only(line),
    at: proof_only(at),
  }
}

inline fn Cursor.advance(edit self, frame: Frame) {
  proved require frame.has_cursor(self), frame.is_over_map(@line, @at)
  claim frame.has_cursor(self) and @line == old @line and @at == old @at + 1

  prove @cell.abs() <= 1 << 56 and @cell_stride.abs() <= 1 << 56  // So the sums can't overflow.
  proof parts_carry(frame.place(@line, @at), frame.across.reach, frame.along.reach)
  @at = proof_only(@at + 1)
  @cell += @cell_stride
  @part += @part_stride
  if @part >= frame.along.reach {
    @cell += frame.across.stride
    @part -= frame.along.reach
  }
}

// Returns the height of the ground under the line, or none by a hole. It's multiplied by the parts
// in a cell, so that it's a whole number between cells too.
inline fn Cursor.height(self, frame: Frame) -> Height? {
  proved require frame.has_cursor(self), frame.is_over_map(@line, @at)
  claim result == frame.under(@line, @at)

  near = frame.terrain.elevations[@cell]
  if near == missing { return none }
  if @is_on_center() { return Int(near) * frame.along.reach }

  proof cell_is_on_map(frame, @at, frame.place(@line, @at) / frame.along.reach + 1)
  far = frame.terrain.elevations[@cell + frame.across.stride]
  if far == missing { return none }
  Int(near) * (frame.along.reach - @part) + Int(far) * @part
}

// Tells which of a line's cells have a hole in their wedge. It goes by a point's drift, which is
// how far it is to the right, as you look in the next direction.
data Wedges {
  first_drift: Int,    // The line's drift at position 0.
  drift_stride: Int,   // What each later position adds.
  earlier_hole: Int,   // The least drift of any hole on the earlier lines.
  leftmost_hole: Int,  // The same, with this line's holes so far.
  has_met_hole: Bool = false,
}

inline fn Wedges.new(frame: Frame, line: Int, earlier_hole: Int) -> Wedges {
  Frame { along, across, .. } = frame
  Wedges {
    first_drift: line * across.drift,
    drift_stride: along.reach * along.drift + across.reach * across.drift,
    earlier_hole,
    leftmost_hole: earlier_hole,
  }
}

inline fn Wedges.drift(self, at: Int) -> Int { @first_drift + at * @drift_stride }
inline fn Wedges.has_hole(self, at: Int) -> Bool { @earlier_hole < @drift(at) }

// Drift never falls along a line, so only its first hole can be the leftmost.
inline fn Wedges.add_hole(edit self, at: Int) {
  if @has_met_hole { return }

  @leftmost_hole = min(@leftmost_hole, @drift(at))
  @has_met_hole = true
}

// A slanting line runs just outside the outermost centers before it comes onto the map at `start`,
// and there it can cross a missing cell too.
fn Frame.skirts_hole(self, line: Int, start: Int) -> Bool {
  proved require @has_line(line), @enters_at(line, start)
  claim result == any at in 0..start { @is_by_hole(line, at) }

  prove every at in 0..start {
    @is_by_hole(line, at) == (@place(line, at) > -@along.reach and @elevation(at, 0) == missing)
  }

  for at in reverse 0..start {
    if line + at * @across.reach <= -@along.reach { break }
    if @terrain.elevations[@along.origin + at * @along.stride + @across.origin] == missing {
      return true
    }
  }

  false
}

// A diagonal line leaves a cell by a corner, where it touches two of that cell's neighbors.
fn Frame.grazes_hole(self, line: Int, at: Int, cell: Int) -> Bool {
  spec lane = @place(line, at) / @along.reach
  proved require @is_over_map(line, at), @place(line, at) == lane * @along.reach
  proved require cell == @cell(at, lane)
  claim result == @has_hole_at_corner(at, lane)

  @along.reach == @across.reach
    and ((at > 0 and @terrain.elevations[cell - @along.stride] == missing)
      or (line + at * @across.reach > 0 and @terrain.elevations[cell - @across.stride] == missing))
}
