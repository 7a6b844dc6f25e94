// Shows that one hole, of all those on the earlier lines, settles whether a cell's wedge has any.

part of sweep

// How many lines are walked before this one.
spec fn Frame.turn_of(self, line: Int) -> Int {
  if @runs_rightward {
    (@across.size - 1) * @along.reach - line
  } else {
    line + (@along.size - 1) * @across.reach
  }
}

spec fn Frame.drift(self, line: Int, at: Int) -> Int {
  at * @along.reach * @along.drift + @place(line, at) * @across.drift
}

spec fn Frame.drift_of(self, cell: Int) -> Int { @drift(@line_of(cell), @at_of(cell)) }

// It's a hole that the sweep has passed, when it gets to position `at` of the line for this turn.
spec fn Frame.is_passed_hole(self, cell: Int, turn: Int, at: Int) -> Bool {
  own_turn = @turn_of(@line_of(cell))
  @terrain.elevations.get(cell) == missing
    and (own_turn < turn or (own_turn == turn and @at_of(cell) < at))
}

spec fn Frame.is_leftmost_hole(self, drift: Int, turn: Int, at: Int) -> Bool {
  opaque
  cells = @terrain.elevations.size
  (every hole in 0..cells {
    if @is_passed_hole(hole, turn, at) { drift <= @drift_of(hole) }
  })
    and (drift == far_right
      or any hole in 0..cells { @is_passed_hole(hole, turn, at) and drift == @drift_of(hole) })
}

// A line passes no hole where it meets no cell.
proof fn leftmost_stays(frame: Frame, drift: Int, line: Int, start: Int, end: Int) {
  require every cell in 0..frame.terrain.elevations.size {
    if frame.line_of(cell) == line { start <= frame.at_of(cell) < end }
  }

  spec turn = frame.turn_of(line)
  claim frame.is_leftmost_hole(drift, turn, 0) == frame.is_leftmost_hole(drift, turn, start)
  claim frame.is_leftmost_hole(drift, turn, end) == frame.is_leftmost_hole(drift, turn + 1, 0)

  prove every cell in 0..frame.terrain.elevations.size {
    frame.at_of(cell) >= 0
      and frame.is_passed_hole(cell, turn, 0) == frame.is_passed_hole(cell, turn, start)
      and frame.is_passed_hole(cell, turn, end) == frame.is_passed_hole(cell, turn + 1, 0)
  }
}

proof fn leftmost_moves_on(walk: Walk, part: Int, drift: Int) {
  spec frame = walk.frame
  spec turn = frame.turn_of(walk.line)

  require frame.is_over_map(walk.line, walk.at), 0 <= part < frame.along.reach
  require frame.place(walk.line, walk.at) == walk.lane * frame.along.reach + part
  require frame.is_leftmost_hole(drift, turn, walk.at)

  spec is_hole = part == 0 and frame.elevation(walk.at, walk.lane) == missing
  spec least = if is_hole { min(drift, frame.drift(walk.line, walk.at)) } else { drift }
  claim frame.is_leftmost_hole(least, turn, walk.at + 1)

  line_passes(walk, part)
  spec here = frame.cell(walk.at, walk.lane)
  prove every cell in 0..frame.terrain.elevations.size {
    frame.is_passed_hole(cell, turn, walk.at + 1)
      == (frame.is_passed_hole(cell, turn, walk.at) or (is_hole and cell == here))
  }

  if is_hole {
    prove frame.is_passed_hole(here, turn, walk.at + 1)
      and frame.drift_of(here) == frame.drift(walk.line, walk.at)
  }
}

// Turns and drifts put two cells in the same order as the map does.
proof fn frame_keeps_order(frame: Frame, cell: Int, other: Int) {
  require 0 <= cell < frame.terrain.elevations.size, 0 <= other < frame.terrain.elevations.size

  spec a = frame.sight(cell)
  spec b = frame.sight(other)
  claim frame.turn_of(frame.line_of(cell)) - frame.turn_of(frame.line_of(other))
    == sight.rightward(frame.step, b.x, b.y) - sight.rightward(frame.step, a.x, a.y)
  claim (frame.drift_of(other) < frame.drift_of(cell))
    == (sight.rightward(frame.next, b.x, b.y) < sight.rightward(frame.next, a.x, a.y))

  spec own = frame.at_of(cell) * frame.along.drift + frame.lane_of(cell) * frame.across.drift
  spec others = frame.at_of(other) * frame.along.drift + frame.lane_of(other) * frame.across.drift
  scaling_keeps_order(own, others, frame.along.reach)
}

proof fn wedge_is_correct(frame: Frame, cell: Int, earlier_hole: Int) {
  spec turn = frame.turn_of(frame.line_of(cell))

  require 0 <= cell < frame.terrain.elevations.size, frame.is_leftmost_hole(earlier_hole, turn, 0)

  claim frame.sight(cell).has_hole_in_wedge(frame.next) == (earlier_hole < frame.drift_of(cell))

  spec line = frame.sight(cell)
  cell_is_on_a_line(frame, cell)
  prove frame.drift_of(cell) < far_right
  prove every hole, elevation in frame.terrain.elevations {
    (x, y) = (hole % frame.terrain.width, hole / frame.terrain.width)
    frame.is_passed_hole(hole, turn, 0)
        == (elevation == missing
          and sight.rightward(frame.step, x, y) > sight.rightward(frame.step, line.x, line.y))
      and (frame.drift_of(hole) < frame.drift_of(cell))
        == (sight.rightward(frame.next, x, y) < sight.rightward(frame.next, line.x, line.y))
  } by {
    cell_is_on_a_line(frame, hole)
    frame_keeps_order(frame, cell, hole)
  }
}
