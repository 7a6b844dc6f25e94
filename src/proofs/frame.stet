// Shows that a Frame's lines are the map's sight lines, whichever way the Frame is turned.

part of sweep

// The column or the row of the map that's at a position.
spec fn Axis.on_map(self, position: Int) -> Int {
  if @stride < 0 { @size - 1 - position } else { position }
}

// The same for a place that's counted in parts of a cell.
spec fn Axis.place_on_map(self, place: Int, parts: Int) -> Int {
  if @stride < 0 { (@size - 1) * parts - place } else { place }
}

spec fn Frame.is_along_rows(self) -> Bool { @step.east.abs() == @along.reach }

// The index of the cell that's `at` positions along, and `lane` positions across.
spec fn Frame.cell(self, at: Int, lane: Int) -> Int {
  @along.origin + at * @along.stride + @across.origin + lane * @across.stride
}

spec fn Frame.elevation(self, at: Int, lane: Int) -> Int {
  @terrain.elevations.get(@cell(at, lane)) else missing
}

spec fn Frame.sight(self, cell: Int) -> Sight {
  Sight { ..sight.from_cell(@terrain, cell, @step), paces: @along.reach }
}

// The ground that's `at` positions along, and `place` parts across.
spec fn Frame.ground(self, at: Int, place: Int) -> Int? {
  opaque
  parts = @along.reach
  (lane, part) = (place / parts, place % parts)
  near = @elevation(at, lane)
  far = if part == 0 { near } else { @elevation(at, lane + 1) }
  if near == missing or far == missing { return none }
  near * (parts - part) + far * part
}

proof fn cell_is_on_map(frame: Frame, at: Int, lane: Int) {
  require 0 <= at < frame.along.size, 0 <= lane < frame.across.size

  spec along = frame.along.on_map(at)
  spec across = frame.across.on_map(lane)
  spec x = if frame.is_along_rows() { along } else { across }
  spec y = if frame.is_along_rows() { across } else { along }
  spec sight = frame.sight(frame.cell(at, lane))
  claim frame.cell(at, lane) == y * frame.terrain.width + x
  claim sight.x == x and sight.y == y
  claim frame.elevation(at, lane) == frame.terrain.elevation(x, y)
}

// A place is between the same two centers, whichever end its axis is counted from.
proof fn place_is_between(axis: Axis, place: Int, parts: Int) {
  require parts >= 1, 0 <= place <= (axis.size - 1) * parts

  spec lane = place / parts
  spec part = place % parts
  spec mapped = axis.place_on_map(place, parts)
  spec near = axis.on_map(lane)
  spec far = if part == 0 { near } else { axis.on_map(lane + 1) }
  claim 0 <= lane < axis.size and (part == 0 or lane + 1 < axis.size)
  claim mapped / parts == min(near, far) and mapped.ceil_div(parts) == max(near, far)
  claim mapped % parts == if far < near { parts - part } else { part }
}

// Each pace of a cell's sight line goes back by one position along the cell's line.
proof fn sight_follows_line(frame: Frame, at: Int, lane: Int, pace: Int) {
  require 0 <= at < frame.along.size, 0 <= lane < frame.across.size, pace >= 0

  spec sight = frame.sight(frame.cell(at, lane))
  spec parts = frame.along.reach
  spec place = lane * parts - pace * frame.across.reach
  claim sight.is_on_map(pace) == (pace <= at and place >= 0)
  claim if sight.is_on_map(pace) { sight.ground(pace) == frame.ground(at - pace, place) }

  cell_is_on_map(frame, at, lane)
  spec along = frame.along.place_on_map((at - pace) * parts, parts)
  spec across = frame.across.place_on_map(place, parts)
  prove sight.column(pace) == if frame.is_along_rows() { along } else { across }
  prove sight.row(pace) == if frame.is_along_rows() { across } else { along }
  if pace <= at and place >= 0 { grounds_agree(frame, sight, pace, at - pace, place) }
}

// It passes the cells at that position which are less than a cell from the line. If it's diagonal,
// it grazes the cells that are one position or one lane nearer the edge.
proof fn sight_passes_cell(
  frame: Frame,
  at: Int,
  lane: Int,
  pace: Int,
  other_at: Int,
  other_lane: Int,
) {
  require 0 <= at < frame.along.size, 0 <= lane < frame.across.size
  require 0 <= other_at < frame.along.size, 0 <= other_lane < frame.across.size

  spec sight = frame.sight(frame.cell(at, lane))
  spec parts = frame.along.reach
  spec place = lane * parts - pace * frame.across.reach
  spec along = frame.along.on_map(other_at)
  spec across = frame.across.on_map(other_lane)
  spec x = if frame.is_along_rows() { along } else { across }
  spec y = if frame.is_along_rows() { across } else { along }
  claim sight.passes(pace, x, y)
    == (other_at == at - pace and (other_lane * parts - place).abs() < parts)
  claim sight.grazes(pace, x, y)
    == (parts == frame.across.reach
      and ((other_at == at - pace - 1 and other_lane == lane - pace)
        or (other_at == at - pace and other_lane == lane - pace - 1)))
  claim frame.elevation(other_at, other_lane) == frame.terrain.elevation(x, y)

  cell_is_on_map(frame, at, lane)
  spec east = (x * parts - sight.column(pace)).abs()
  spec south = (y * parts - sight.row(pace)).abs()
  spec ahead = ((other_at - at + pace) * parts).abs()
  spec aside = (other_lane * parts - place).abs()
  prove east == if frame.is_along_rows() { ahead } else { aside }
  prove south == if frame.is_along_rows() { aside } else { ahead }
}

proof fn grounds_agree(frame: Frame, sight: Sight, pace: Int, at: Int, place: Int) {
  spec parts = frame.along.reach
  spec along = frame.along.place_on_map(at * parts, parts)
  spec across = frame.across.place_on_map(place, parts)

  require identical(sight.terrain, frame.terrain), sight.step == frame.step, sight.paces == parts
  require 0 <= at < frame.along.size, 0 <= place <= (frame.across.size - 1) * parts
  require sight.column(pace) == if frame.is_along_rows() { along } else { across }
  require sight.row(pace) == if frame.is_along_rows() { across } else { along }

  claim sight.ground(pace) == frame.ground(at, place)

  spec lane = place / parts
  spec part = place % parts
  division_is_unique(along, parts, frame.along.on_map(at), 0)
  prove along.ceil_div(parts) == frame.along.on_map(at)
  place_is_between(frame.across, place, parts)
  cell_is_on_map(frame, at, lane)
  spec far_lane = if part == 0 { lane } else { lane + 1 }

  spec column = sight.column(pace)
  spec row = sight.row(pace)
  spec is_flipped = frame.across.stride < 0 and part != 0
  prove sight.terrain.elevation(column / parts, row / parts)
    == frame.elevation(at, if is_flipped { far_lane } else { lane })
  prove sight.terrain.elevation(column.ceil_div(parts), row.ceil_div(parts))
    == frame.elevation(at, if is_flipped { lane } else { far_lane })
  prove column % parts + row % parts == if is_flipped { parts - part } else { part }
}
