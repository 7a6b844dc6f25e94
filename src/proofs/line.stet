// Shows that what's known after walking part of a line gives the horizon of the cell that's
// reached.

part of sweep

spec fn Frame.place(self, line: Int, at: Int) -> Int { line + at * @across.reach }

spec fn Frame.is_over_map(self, line: Int, at: Int) -> Bool {
  0 <= at < @along.size and 0 <= @place(line, at) <= (@across.size - 1) * @along.reach
}

spec fn Frame.has_cursor(self, cursor: Cursor) -> Bool {
  (place, parts) = (@place(cursor.line, cursor.at), @along.reach)
  cursor.cell == @cell(cursor.at, place / parts)
    and cursor.part == place % parts
    and cursor.cell_stride == @along.stride + @across.reach / parts * @across.stride
    and cursor.part_stride == @across.reach % parts
}

proof fn parts_carry(place: Int, reach: Int, parts: Int) {
  require place >= 0, reach >= 0, parts >= 1

  spec carry = Int(place % parts + reach % parts >= parts)
  spec lane = place / parts + reach / parts + carry
  spec part = place % parts + reach % parts - carry * parts
  claim (place + reach) / parts == lane and (place + reach) % parts == part
}

spec fn Frame.under(self, line: Int, at: Int) -> Int? {
  opaque
  @ground(at, @place(line, at))
}

spec fn Frame.has_hole_at_corner(self, at: Int, lane: Int) -> Bool {
  @along.reach == @across.reach
    and ((at > 0 and @elevation(at - 1, lane) == missing)
      or (lane > 0 and @elevation(at, lane - 1) == missing))
}

// The line is less than a cell from the center of a missing one, or goes on to touch one's corner.
spec fn Frame.is_by_hole(self, line: Int, at: Int) -> Bool {
  opaque
  any lane in 0..@across.size { @is_by_hole_in(line, at, lane) }
}

spec fn Frame.is_by_hole_in(self, line: Int, at: Int, lane: Int) -> Bool {
  aside = lane * @along.reach - @place(line, at)
  (aside.abs() < @along.reach and @elevation(at, lane) == missing)
    or (aside == 0 and @has_hole_at_corner(at, lane))
}

proof fn hole_is_under(frame: Frame, line: Int, at: Int) {
  require frame.is_over_map(line, at)

  spec place = frame.place(line, at)
  spec parts = frame.along.reach
  claim frame.is_by_hole(line, at)
    == (frame.under(line, at) is none
      or (place % parts == 0 and frame.has_hole_at_corner(at, place / parts)))
}

// This is what a cell's sight line shows at this frame's paces.
spec fn Frame.finds(self, cell: Int, angle: Int, is_uncertain: Bool) -> Bool {
  opaque
  line = @sight(cell)
  is_uncertain == (line.crosses_hole() or line.ends_within(@edge_margin))
    and angle <= 9_000
    and if @terrain.elevation(line.x, line.y) == missing {
      angle == 9_000
    } else {
      line.has_skyline(angle)
    }
}

spec fn Frame.is_correct(self, horizons: [Packed], cell: Int) -> Bool {
  0 <= cell < horizons.size
    and @finds(cell, angle_in(horizons[cell]), is_marked(horizons[cell]))
    and @sight(cell).has_wedge(@next, is_wedge_marked(horizons[cell]))
}

// Each cell of the line before `end` has got its horizon, unless it's missing, and none has lost
// one.
spec fn Frame.has_swept(self, before: [Packed], after: [Packed], line: Int, end: Int) -> Bool {
  every cell, elevation in @terrain.elevations {
    is_passed = @line_of(cell) == line and @at_of(cell) < end and elevation != missing
    if is_passed or @is_correct(before, cell) { @is_correct(after, cell) }
  }
}

// A line that came onto the map at `start`, and has got as far as the cell at `at` and `lane`.
spec data Walk { frame: Frame, line: Int, start: Int, at: Int, lane: Int }

spec fn Walk.is_at_center(self) -> Bool {
  0 <= @start <= @at < @frame.along.size
    and 0 <= @lane < @frame.across.size
    and @frame.place(@line, @at) == @lane * @frame.along.reach
    and @frame.enters_at(@line, @start)
}

spec fn Frame.enters_at(self, line: Int, start: Int) -> Bool {
  start >= 0 and @place(line, start) >= 0 and (start == 0 or @place(line, start - 1) < 0)
}

spec fn Walk.sight(self) -> Sight { @frame.sight(@frame.cell(@at, @lane)) }

// `points` is all the known ground under the line, from `start` up to `end`.
spec fn Frame.is_profile(self, points: [Point], line: Int, start: Int, end: Int) -> Bool {
  (every point in points {
    start <= point.at < end and @under(line, point.at) == point.height
  })
    and every at in start..end {
      @under(line, at) is none or any point in points { point.at == at }
    }
}

// The only cell that a line can meet at a position is the one that it's passing.
proof fn line_passes(walk: Walk, part: Int) {
  spec frame = walk.frame
  spec parts = frame.along.reach
  spec place = frame.place(walk.line, walk.at)

  require frame.is_over_map(walk.line, walk.at),
    0 <= part < parts,
    place == walk.lane * parts + part

  claim place / parts == walk.lane and place % parts == part and 0 <= walk.lane < frame.across.size
  claim every cell in 0..frame.terrain.elevations.size {
    if frame.line_of(cell) == walk.line and frame.at_of(cell) == walk.at {
      cell == frame.cell(walk.at, walk.lane) and part == 0
    }
  } by {
    cell_is_on_a_line(frame, cell)
  }

  spec here = frame.cell(walk.at, walk.lane)
  claim if part == 0 {
    frame.line_of(here) == walk.line and frame.at_of(here) == walk.at
  }

  cell_is_on_map(frame, walk.at, walk.lane)
}

proof fn pace_is_walked(walk: Walk, pace: Int) {
  require walk.is_at_center(), pace >= 0
  claim walk.sight().is_on_map(pace) == (pace <= walk.at - walk.start)
  claim if pace <= walk.at - walk.start {
    walk.sight().ground(pace) == walk.frame.under(walk.line, walk.at - pace)
  }

  sight_follows_line(walk.frame, walk.at, walk.lane, pace)
}

proof fn hole_is_passed(walk: Walk, pace: Int) {
  require walk.is_at_center(), pace >= 0

  spec sight = walk.sight()
  spec frame = walk.frame
  spec at = walk.at - pace
  claim sight.passes_hole(pace) == (at >= 0 and frame.is_by_hole(walk.line, at))

  prove every y in 0..frame.terrain.height {
    every x in 0..frame.terrain.width {
      if (sight.passes(pace, x, y) or sight.grazes(pace, x, y))
          and frame.terrain.elevation(x, y) == missing {
        at >= 0 and frame.is_by_hole(walk.line, at)
      }
    }
  } by {
    spec other_at = frame.along.on_map(if frame.is_along_rows() { x } else { y })
    spec other_lane = frame.across.on_map(if frame.is_along_rows() { y } else { x })
    sight_passes_cell(frame, walk.at, walk.lane, pace, other_at, other_lane)
    if sight.passes(pace, x, y) or other_at < at {
      prove frame.is_by_hole_in(walk.line, at, other_lane)
    } else {
      prove frame.is_by_hole_in(walk.line, at, other_lane + 1)
    }
  }

  prove every lane in 0..frame.across.size {
    if at >= 0 and frame.is_by_hole_in(walk.line, at, lane) { sight.passes_hole(pace) }
  } by {
    sight_passes_cell(frame, walk.at, walk.lane, pace, at, lane)
    if at > 0 {
      sight_passes_cell(frame, walk.at, walk.lane, pace, at - 1, lane)
    }

    if lane > 0 {
      sight_passes_cell(frame, walk.at, walk.lane, pace, at, lane - 1)
    }
  }
}

proof fn mark_is_correct(walk: Walk) {
  require walk.is_at_center()

  spec sight = walk.sight()
  spec frame = walk.frame
  claim sight.crosses_hole() == any at in 0..walk.at + 1 { frame.is_by_hole(walk.line, at) }
  claim sight.ends_within(frame.edge_margin) == (walk.at - walk.start < frame.margin_paces)

  // A hole that the cell looks past is one that the line has walked by, and the other way around.
  prove every pace in 0..max_side {
    if sight.passes_hole(pace) {
      pace <= walk.at and frame.is_by_hole(walk.line, walk.at - pace)
    }
  }

  prove every at in 0..walk.at + 1 {
    if frame.is_by_hole(walk.line, at) { sight.crosses_hole() }
  } by {
    hole_is_passed(walk, walk.at - at)
  }

  prove every pace in 0..max_side {
    if sight.is_on_map(pace) { pace <= walk.at - walk.start }
  } by {
    pace_is_walked(walk, pace)
  }

  pace_is_walked(walk, walk.at - walk.start)
}

proof fn angle_is_correct(walk: Walk, passed: [Point], eye: Point, highest: Point?, angle: Int) {
  require walk.is_at_center(), walk.frame.is_profile(passed, walk.line, walk.start, walk.at)
  require eye.at == walk.at, walk.frame.under(walk.line, eye.at) == eye.height
  require hull.is_highest(highest, passed, eye)
  require is_angle_to(angle, highest, eye, walk.frame.step_length)

  spec sight = walk.sight()
  claim sight.has_skyline(angle)

  pace_is_walked(walk, 0)
  if highest is some(peak) {
    spec distance = eye.at - peak.at
    pace_is_walked(walk, distance)
    prove sight.rise(distance) == peak.height - eye.height
    prove every pace in 1..max_side {
      if peak.height > eye.height {
        sight.rise(pace) * distance <= sight.rise(distance) * pace
      } else {
        sight.rise(pace) <= 0
      }
    } by {
      pace_is_walked(walk, pace)
      scaling_keeps_order(sight.rise(pace), 0, distance)
      if passed.first_where(each => each.at == eye.at - pace) is some(point) {
        prove sight.rise(pace) == point.height - eye.height
        prove hull.is_as_steep(peak, point, eye)
        prove sight.rise(pace) * distance <= sight.rise(distance) * pace
      }
    }
  } else {
    prove every pace in 1..max_side { sight.rise(pace) == 0 } by { pace_is_walked(walk, pace) }
  }
}

proof fn sight_is_found(
  walk: Walk,
  passed: [Point],
  eye: Point,
  highest: Point?,
  angle: Int,
  is_uncertain: Bool,
) {
  spec frame = walk.frame
  spec has_passed_hole = any at in 0..walk.at + 1 { frame.is_by_hole(walk.line, at) }

  require walk.is_at_center(), frame.is_profile(passed, walk.line, walk.start, walk.at)
  require eye.at == walk.at, frame.under(walk.line, eye.at) == eye.height
  require hull.is_highest(highest, passed, eye), is_angle_to(angle, highest, eye, frame.step_length)
  require is_uncertain == (has_passed_hole or walk.at - walk.start < frame.margin_paces)

  claim frame.finds(frame.cell(walk.at, walk.lane), angle, is_uncertain)

  cell_is_on_map(frame, walk.at, walk.lane)
  mark_is_correct(walk)
  angle_is_correct(walk, passed, eye, highest, angle)
}

spec fn is_angle_to(angle: Int, highest: Point?, eye: Point, step_length: F64) -> Bool {
  if highest is some(peak) and peak.height > eye.height {
    angles.of_slope(peak.height - eye.height, eye.at - peak.at, step_length) == angle
  } else {
    angle == 0
  }
}

// Where a cell of the map is in the frame.
spec fn Frame.at_of(self, cell: Int) -> Int {
  opaque
  @along.on_map(if @is_along_rows() { @sight(cell).x } else { @sight(cell).y })
}

spec fn Frame.lane_of(self, cell: Int) -> Int {
  opaque
  @across.on_map(if @is_along_rows() { @sight(cell).y } else { @sight(cell).x })
}

spec fn Frame.line_of(self, cell: Int) -> Int {
  opaque
  @lane_of(cell) * @along.reach - @at_of(cell) * @across.reach
}

proof fn cell_is_on_a_line(frame: Frame, cell: Int) {
  require 0 <= cell < frame.terrain.elevations.size

  spec at = frame.at_of(cell)
  spec lane = frame.lane_of(cell)
  claim frame.cell(at, lane) == cell and frame.is_over_map(frame.line_of(cell), at)
  claim frame.place(frame.line_of(cell), at) == lane * frame.along.reach
  claim frame.has_line(frame.line_of(cell))

  cell_is_on_map(frame, at, lane)
}

spec fn Frame.has_line(self, line: Int) -> Bool {
  -(@along.size - 1) * @across.reach <= line <= (@across.size - 1) * @along.reach
}

proof fn hole_is_overhead(frame: Frame, cell: Int) {
  require frame.terrain.elevations.get(cell) == missing
  claim frame.finds(cell, 9_000, true)

  spec sight = frame.sight(cell)
  prove sight.passes(0, sight.x, sight.y) and sight.passes_hole(0)
}

spec fn Frame.is_of(self, terrain: Terrain, step: Step, paces: Int) -> Bool {
  identical(@terrain, terrain) and @step == step and @along.reach == paces
}

proof fn passes_make_horizon(
  frame: Frame,
  crosswise: Frame,
  cell: Int,
  first: Packed,
  second: Packed,
  both: Packed,
) {
  spec step = frame.step

  require frame.along.reach == step.paces(), step.cross_paces() >= 2
  require crosswise.is_of(frame.terrain, step, step.cross_paces())
  require frame.finds(cell, angle_in(first), is_marked(first))
  require crosswise.finds(cell, angle_in(second), is_marked(second))
  require angle_in(both) == max(angle_in(first), angle_in(second))
  require frame.sight(cell).has_wedge(frame.next, is_wedge_marked(first))
  require is_marked(both) == is_marked(first), is_wedge_marked(both) == is_wedge_marked(first)

  claim is_horizon(both, sight.from_cell(frame.terrain, cell, step), frame.next, frame.edge_margin)
}
