// The horizons of a whole map, which are swept once and then serve for any day's sun.

import parallel
import ./ceiling { angles_in, are_angles, is_high_enough, is_too_low }
import ./compass { Azimuths, DirectionCount }
import ./fan { Fan }
import ./packing { Horizon, Packed }
import ./problem { Problem }
import ./sight { Sight }
import ./sweep
import ./terrain { Side, Terrain }

// Every cell's horizon in every direction. It takes two bytes for each, or six with a ceiling, and
// doesn't refer to the terrain that it came from.
pub type Horizons {
  pub readonly width: Side,
  pub readonly height: Side,
  pub readonly azimuths: Azimuths,
  pub readonly grids: List<List<Packed>>,      // One for each direction.
  pub readonly ceilings: List<CeilingAngles>,  // The same, or empty if there's no ceiling.
}
  claim DirectionCount.of(@azimuths.size) is not none
  claim @grids.size == @azimuths.size
  claim every grid in @grids { grid.size == @width * @height }
  claim @ceilings.is_empty() or @ceilings.size == @azimuths.size
  claim every angles in @ceilings {
    angles.on_line.size == @width * @height and angles.in_wedge.size == @width * @height
  }

// What a sun has to be above to clear the ceiling, from each cell. One grid is for a sun that
// stands on a direction, and the other for a sun between that and the next.
pub data CeilingAngles { on_line: List<u16>, in_wedge: List<u16> }

// Sweeps the terrain in `directions` directions, which is a multiple of 8. Direction 0 is north,
// and the others follow clockwise. Use at least 64 for choosing sites, since too few can overstate
// the sun as well as understate it.
//
// The land beyond the map hides no sun, so cells near an edge can look sunnier than they are. A
// sight line that leaves the map within `edge_margin` millimeters counts as crossing missing
// terrain. Pass the distance at which a ridge could still matter, or 0 if the map has them all. If
// you don't know it, pass INT64_MAX to `with_ceiling`, with a map that reaches well past the sites.
export fn Horizons.new(terrain: Terrain, directions: Int, edge_margin: Int) -> Horizons
    fails Problem {
  // Every cell's horizon in every direction is what its sight line and its wedge show.
  claim if succeeds {
    result.are_of(terrain, edge_margin) and result.azimuths.size == directions
  }

  claim if succeeds { result.azimuths == compass.azimuths(directions) }
  claim if succeeds { result.ceilings.is_empty() }

  // Only bad input is refused.
  claim succeeds
    == (terrain.is_valid() and 8 <= directions <= 360 and directions % 8 == 0 and edge_margin >= 0)

  count = checked_count(terrain, directions, edge_margin)
  prove every i in 0..count {
    compass.step_of(i, count).turn_to(compass.step_after(i, count)) > 0
  } by {
    compass.steps_go_clockwise(i, count)
  }

  Horizons {
    width: terrain.width,
    height: terrain.height,
    azimuths: compass.azimuths(count),
    grids: parallel.filled_by(
      count,
      i => sweep.sweep(
        terrain,
        compass.step_of(i, count),
        compass.step_after(i, count),
        edge_margin,
      ),
    ),
    ceilings: [],
  }
}

// Sweeps as `new` does, given an elevation in millimeters that no unknown ground exceeds, in a hole
// or beyond the map within the margin. That changes no horizon, minute or mark, but lets
// `fill_sure_minutes` count a sun that's too high for such ground to hide.
export fn Horizons.with_ceiling(
  terrain: Terrain,
  directions: Int,
  edge_margin: Int,
  ceiling: i32,
) -> Horizons fails Problem {
  // The horizons are those of `new`, and every cell has the right angles to the ceiling.
  claim if succeeds {
    result.are_of(terrain, edge_margin) and result.azimuths.size == directions
  }

  claim if succeeds and Horizons.new(terrain, directions, edge_margin) returns plain {
    result.grids == plain.grids and result.azimuths == plain.azimuths
  }

  claim if succeeds { result.are_under(ceiling, terrain, edge_margin) }

  // Only bad input is refused.
  claim succeeds
    == (terrain.is_valid()
      and 8 <= directions <= 360
      and directions % 8 == 0
      and edge_margin >= 0
      and is_high_enough(terrain, edge_margin, ceiling))

  count = checked_count(terrain, directions, edge_margin)
  if is_too_low(terrain, edge_margin, ceiling) { fail :ceiling_too_low }

  prove every i in 0..count {
    compass.step_of(i, count).is_just_before(compass.step_after(i, count))
  } by {
    compass.steps_go_clockwise(i, count)
  }

  ceilings = parallel.filled_by(count, i => CeilingAngles {
    on_line: angles_in(terrain, fan.on_line(i, count), edge_margin, ceiling),
    in_wedge: angles_in(terrain, fan.in_wedge(i, count), edge_margin, ceiling),
  })

  Horizons { ..Horizons.new(terrain, directions, edge_margin), ceilings }
}

// Returns the number of directions, unless something is wrong with what's to be swept.
fn checked_count(terrain: Terrain, directions: Int, edge_margin: Int) -> DirectionCount
    fails Problem {
  if terrain.problem() is some(problem) { fail problem }
  count = DirectionCount.of(directions) else fail :bad_direction_count
  if edge_margin < 0 { fail :bad_edge_margin }
  count
}

// Returns where a direction points, in hundredths of a degree clockwise from north, or none if
// there's no such direction. The directions aren't quite evenly spaced.
export fn Horizons.azimuth(self, direction: Int) -> Int? { @azimuths.get(direction) }

// Returns the horizon of the cell in column x and row y, or none if there's no such cell or
// direction.
export fn Horizons.at(self, x: Int, y: Int, direction: Int) -> Horizon? {
  claim (result is not none)
    == (0 <= x < @width and 0 <= y < @height and 0 <= direction < @azimuths.size)
  claim if result is some(horizon) {
    horizon.angle == @angle(y * @width + x, direction)
      and horizon.is_uncertain == @is_marked(y * @width + x, direction)
  }

  if not (0 <= x < @width and 0 <= y < @height) { return none }
  grid = try @grids.get(direction)
  packing.unpack(grid[y * @width + x])
}

// A cell's computed horizon, as claims speak of it.
pub spec fn Horizons.angle(self, cell: Int, direction: Int) -> Int {
  packing.angle_in(@grids[direction][cell])
}

pub spec fn Horizons.is_marked(self, cell: Int, direction: Int) -> Bool {
  packing.is_marked(@grids[direction][cell])
}

pub spec fn Horizons.is_wedge_marked(self, cell: Int, direction: Int) -> Bool {
  packing.is_wedge_marked(@grids[direction][cell])
}

pub spec fn Horizons.sight(self, terrain: Terrain, cell: Int, direction: Int) -> Sight {
  sight.from_cell(terrain, cell, compass.step_of(direction, @azimuths.size))
}

pub spec fn Horizons.are_of(self, terrain: Terrain, edge_margin: Int) -> Bool {
  terrain.is_valid()
    and @width == terrain.width
    and @height == terrain.height
    and every direction, grid in @grids {
      every cell, packed in grid {
        next = compass.step_after(direction, @azimuths.size)
        sweep.is_horizon(packed, @sight(terrain, cell, direction), next, edge_margin)
      }
    }
}

pub spec fn Horizons.are_under(self, ceiling: Int, terrain: Terrain, edge_margin: Int) -> Bool {
  count = @azimuths.size
  @ceilings.size == count and every direction, angles in @ceilings {
    left = compass.step_of(direction, count)
    right = compass.step_after(direction, count)
    are_angles(angles.on_line, terrain, Fan { left, right: left }, edge_margin, ceiling)
      and are_angles(angles.in_wedge, terrain, Fan { left, right }, edge_margin, ceiling)
  }
}
