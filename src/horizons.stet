// The horizons of a whole map, which are swept once and then serve for any day's sun.

import parallel
import ./compass { DirectionCount }
import ./problem { Problem }
import ./sweep { Horizon, Packed }
import ./terrain { Side, Terrain }

// Every cell's horizon in every direction. It takes two bytes for each, and doesn't refer to the
// terrain that it came from.
pub type Horizons {
  pub readonly width: Side,
  pub readonly height: Side,
  pub readonly azimuths: List<Int>,
  pub readonly grids: List<List<Packed>>,  // One for each direction.
}
  claim @azimuths.size > 0 and @azimuths[0] == 0
  claim @grids.size == @azimuths.size
  claim every grid in @grids { grid.size == @width * @height }

// Sweeps the terrain in `directions` directions, which is a multiple of 8. Direction 0 is north,
// and the others follow clockwise.
//
// The land beyond the map hides no sun, so cells near an edge can look sunnier than they are. A
// sight line that leaves the map within `edge_margin` millimeters counts as crossing missing
// terrain. Pass the distance at which a ridge could still matter, or 0 if the map has them all.
export fn Horizons.new(terrain: Terrain, directions: Int, edge_margin: Int) -> Horizons
    fails Problem {
  if terrain.problem() is some(problem) { fail problem }
  count = DirectionCount.of(directions) else fail :bad_direction_count
  if edge_margin < 0 { fail :bad_edge_margin }

  Horizons {
    width: terrain.width,
    height: terrain.height,
    azimuths: compass.azimuths(count),
    grids: parallel.filled_by(
      count,
      i => sweep.sweep(terrain, compass.step_of(i, count), edge_margin),
    ),
  }
}

// Returns where a direction points, in hundredths of a degree clockwise from north, or none if
// there's no such direction. The directions aren't quite evenly spaced.
export fn Horizons.azimuth(self, direction: Int) -> Int? { @azimuths.get(direction) }

// Returns the horizon of the cell in column x and row y, or none if there's no such cell or
// direction.
export fn Horizons.at(self, x: Int, y: Int, direction: Int) -> Horizon? {
  claim (result is not none)
    == (0 <= x < @width and 0 <= y < @height and 0 <= direction < @azimuths.size)
  claim if result is some(horizon) { horizon == @seen(y * @width + x, direction) }

  if not (0 <= x < @width and 0 <= y < @height) { return none }
  grid = try @grids.get(direction)
  sweep.unpack(grid[y * @width + x])
}

// A cell's computed horizon, as claims speak of it.
pub spec fn Horizons.seen(self, cell: Int, direction: Int) -> Horizon {
  sweep.unpack(@grids[direction][cell])
}
