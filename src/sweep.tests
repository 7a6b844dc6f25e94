import random
import ./compass { DirectionCount, max_directions }
import ./packing { Horizon, unpack }
import ./samples { Landscape, Sample, SmallSide, terrain_of }

const east = Step { east: 1, north: 0 }
const west = Step { east: -1, north: 0 }

// Sweeps with a wedge of no width, for the tests of sight lines alone.
fn sweep_lines(terrain: Terrain, step: Step, edge_margin: Int) -> List<Packed> {
  sweep(terrain, step, step, edge_margin)
}

fn angles_of(width: Int, elevations: [i32], step: Step) -> List<u16> {
  sweep_lines(terrain_of(width, elevations), step, 0).map(packed => unpack(packed).angle)
}

fn marks_of(width: Int, elevations: [i32], step: Step, edge_margin: Int = 0) -> List<Bool> {
  sweep_lines(terrain_of(width, elevations), step, edge_margin)
    .map(packed => unpack(packed).is_uncertain)
}

test "a wall's angle falls with distance, and is rounded up" {
  // From three meters away it's 18.4349 degrees.
  expect angles_of(4, [0, 0, 0, 1000], east) == [1844, 2657, 4500, 0]
  expect angles_of(4, [0, 0, 0, 1000], west) == [0, 0, 0, 0]
}

test "a far peak shows over a near ridge only if it looks higher" {
  expect angles_of(4, [0, 1000, 0, 2999], east)[0] == 4500
  expect angles_of(4, [0, 1000, 0, 6000], east)[0] == 6344
}

test "a map's first row is its north edge" {
  expect angles_of(1, [1000, 0], Step { east: 0, north: 1 }) == [0, 4500]
  expect angles_of(1, [1000, 0], Step { east: 0, north: -1 }) == [0, 0]
}

test "a slanting sight line doesn't jump over a thin wall" {
  // It meets the wall halfway between two cells, 1.118 meters away.
  expect angles_of(3, [0, 1118, 0, 0, 1118, 0], Step { east: 2, north: -1 })[0] == 4500
}

test "a hole marks the cells that look across it, even behind a ridge, and no others" {
  expect marks_of(5, [0, 9000, missing, 0, 0], east) == [true, true, true, false, false]
  expect angles_of(4, [0, 0, missing, 1000], east) == [1844, 2657, 9000, 0]
}

test "the margin marks the cells that look out over an edge that's close" {
  expect marks_of(4, [0, 0, 0, 0], east, 2000) == [false, false, true, true]
  expect marks_of(4, [0, 0, 0, 0], west, 2001) == [true, true, true, false]
}

test "the steepest cliff and the faintest rise both have an angle" {
  cliff: List<i32> = [missing + 1, i32.max_value()]
  rise: List<i32> = [0, 1]
  narrow = Terrain { ..terrain_of(2, cliff), cell_size: 1 }
  wide = Terrain { ..terrain_of(2, rise), cell_size: Int.max_value() }
  expect unpack(sweep_lines(narrow, east, 0)[0]).angle == 9000
  expect unpack(sweep_lines(wide, east, 0)[0]).angle == 1
}

fn elevation_at(terrain: Terrain, x: Int, y: Int) -> i32? {
  if not (0 <= x < terrain.width and 0 <= y < terrain.height) { return none }
  terrain.elevations[y * terrain.width + x]
}

// The plain version walks out from one cell, and looks at the ground in each column and each row.
fn plain_horizon(terrain: Terrain, x: Int, y: Int, step: Step, edge_margin: Int) -> Horizon {
  eye = terrain.elevations[y * terrain.width + x]
  if eye == missing { return Horizon { angle: 9000, is_uncertain: true } }

  var steepest = 0.0, farthest = 0.0, is_uncertain = false
  for parts in [step.east.abs(), step.north.abs()] {
    if parts == 0 { continue }
    for k in 1..max(terrain.width, terrain.height) {
      (dx, dy) = (k * step.east, -k * step.north)
      (fine_x, fine_y) = (x * parts + dx, y * parts + dy)
      first = elevation_at(terrain, fine_x.floor_div(parts), fine_y.floor_div(parts))
      second = elevation_at(terrain, fine_x.ceil_div(parts), fine_y.ceil_div(parts))
      if first is none and second is none { break }
      if first == missing or second == missing { is_uncertain = true }
      a = first else continue
      b = second else continue

      run = F64(dx * dx + dy * dy).sqrt() * F64(terrain.cell_size)
      if parts == step.paces() { farthest = run / F64(parts) }
      if a == missing or b == missing { continue }

      rise = (Int(a) - eye) * parts + (Int(b) - a) * (fine_x % parts + fine_y % parts)
      steepest = max(steepest, F64(rise) / run)
    }
  }

  // A diagonal line goes through corners, and touches the cell on each side of every one.
  if step.east.abs() == step.north.abs() {
    for k in 0..max(terrain.width, terrain.height) {
      (from_x, from_y) = (x + k * step.east, y - k * step.north)
      if elevation_at(terrain, from_x + step.east, from_y) == missing
          or elevation_at(terrain, from_x, from_y - step.north) == missing {
        is_uncertain = true
      }
    }
  }

  angle = (steepest.atan().to_degrees() * 100.0).ceil().to_int() else panic("it's finite")
  Horizon { angle: u16(angle), is_uncertain: is_uncertain or farthest < F64(edge_margin) }
}

// The plain version is slow on a large map, so it may be given only cells that are `spacing` apart.
fn expect_plain_sweep(terrain: Terrain, step: Step, edge_margin: Int, spacing: Int = 1) {
  horizons = sweep_lines(terrain, step, edge_margin)
  for cell in 0..horizons.size by spacing {
    expect unpack(horizons[cell])
      == plain_horizon(terrain, cell % terrain.width, cell / terrain.width, step, edge_margin)
  }
}

test "a sweep finds what looking out from each cell does" (sample: Sample, meters: u8) {
  edge_margin = Int(meters) % 4 * 1000
  elevations = sample.elevations()
  terrain = terrain_of(sample.width, elevations)
  for direction in 0..40 {
    expect_plain_sweep(terrain, compass.step_of(direction, 40), edge_margin)
  }
}

type WideSide = Int where 1 <= it <= 100
type CellSize = Int where 1 <= it <= 1_000_000

data WideSample { width: WideSide, height: WideSide, landscape: Landscape, seed: u32 }

test "a sweep matches the plain version for any compass, cell size and margin" (
  sample: WideSample,
  count: DirectionCount,
  cell_size: CellSize,
) {
  WideSample { width, height, landscape, seed } = sample
  elevations = landscape.elevations(width * height, 200, seed)
  var rng = random.new(u64(seed) + u64(cell_size))
  step = compass.step_of(rng.below(count), count)
  edge_margin = rng.below(max(width, height) * cell_size)
  expect_plain_sweep(Terrain { width, height, cell_size, elevations }, step, edge_margin, 7)
}

test "a sweep matches the plain version in every direction of every compass" {
  elevations = Landscape.rugged.elevations(7 * 6, 20, 1)
  terrain = Terrain { ..terrain_of(7, elevations), cell_size: 2500 }
  count = 8 * each(1..=max_directions / 8)
  for direction in 0..count {
    expect_plain_sweep(terrain, compass.step_of(direction, count), 6250)
  }
}

// A dome makes long hulls, and its spires cut them short. Even the longest step fits on it twice.
test "a sweep matches the plain version on a dome with spires and holes, in 64 and 360 directions" {
  (width, height) = (96, 92)
  elevations = List.filled_by(width * height, cell => {
    dome = 6_000_000 - 300 * ((cell % width - 40).pow(2) + (cell / width - 50).pow(2))
    if cell % 499 == 0 {
      missing
    } else {
      i32(dome + if cell % 211 == 0 { 200_000 } else { 0 })
    }
  })

  terrain = Terrain { width, height, cell_size: 30_000, elevations }
  count = each(64, max_directions)
  for direction in 0..count {
    expect_plain_sweep(terrain, compass.step_of(direction, count), 450_000, 37)
  }
}

test "a margin that's a hair beyond the map's edge marks the cell" {
  // The diagonal is 131,836,322.999999996 millimeters long.
  flat: List<i32> = [0, 0, 0, 0]
  terrain = Terrain { ..terrain_of(2, flat), cell_size: 93_222_358 }
  southeast = Step { east: 1, north: -1 }
  expect unpack(sweep_lines(terrain, southeast, 131_836_323)[0]).is_uncertain
  expect not unpack(sweep_lines(terrain, southeast, 131_836_322)[0]).is_uncertain
}

test "a horizon that's certain is the same whatever the holes hide" (sample: Sample, hidden: i32) {
  holed = sample.elevations()
  whole = holed.map(elevation => if elevation == missing { hidden } else { elevation })
  for direction in 0..24 {
    step = compass.step_of(direction, 24)
    truth = sweep_lines(terrain_of(sample.width, whole), step, 0)
    for cell, packed in sweep_lines(terrain_of(sample.width, holed), step, 0) {
      if not unpack(packed).is_uncertain { expect packed == truth[cell] }
    }
  }
}

// A cell's center, as it lies from the start of a sight line. The first two are multiplied by the
// step's length in cells, so that they're whole numbers.
data Center { ahead: Int, aside: Int, rise: Int }

// This knows nothing of paces. It tries every center on the map, and the slope from it to each
// neighbor, and returns the angle of the steepest ground that the line meets.
fn true_skyline(terrain: Terrain, eye_x: Int, eye_y: Int, step: Step) -> F64 {
  eye = terrain.elevations[eye_y * terrain.width + eye_x]
  centers = List.filled_by(terrain.elevations.size, cell => {
    (dx, dy) = (cell % terrain.width - eye_x, eye_y - cell / terrain.width)
    Center {
      ahead: dx * step.east + dy * step.north,
      aside: dx * step.north - dy * step.east,
      rise: Int(terrain.elevations[cell]) - eye,
    }
  })

  var steepest = 0.0
  for cell, a in centers {
    if terrain.elevations[cell] == missing { continue }
    if a.aside == 0 and a.ahead > 0 { steepest = max(steepest, F64(a.rise) / F64(a.ahead)) }

    (x, y) = (cell % terrain.width, cell / terrain.width)
    for (next_x, next_y) in [(x + 1, y), (x, y + 1)] {
      if (elevation_at(terrain, next_x, next_y) else missing) == missing { continue }
      b = centers[next_y * terrain.width + next_x]
      ahead = a.ahead * b.aside.abs() + b.ahead * a.aside.abs()
      rise = a.rise * b.aside.abs() + b.rise * a.aside.abs()
      if a.aside * b.aside < 0 and ahead > 0 { steepest = max(steepest, F64(rise) / F64(ahead)) }
    }
  }

  cells_per_step = F64(step.east).hypot(F64(step.north))
  (steepest * cells_per_step / F64(terrain.cell_size)).atan().to_degrees() * 100.0
}

test "a horizon is the steepest ground wherever its line goes over or between centers" (
  sample: Sample,
  count: DirectionCount,
) {
  elevations = sample.elevations()
  terrain = terrain_of(sample.width, elevations)
  step = compass.step_of(Int(sample.seed) % count, count)
  for cell, packed in sweep_lines(terrain, step, 0) {
    if elevations[cell] == missing { continue }

    // The angle is rounded up, and the floating point may differ in its last digits.
    truth = true_skyline(terrain, cell % sample.width, cell / sample.width, step)
    expect truth - 1e-9 <= F64(unpack(packed).angle) < truth + 1.0 + 1e-9
  }
}

// This knows nothing of paces either. A line touches a square if the square has a corner on each
// side of it, or one right on it. Places are in half cells, so that a corner's is whole.
fn touches_square(step: Step, dx: Int, dy: Int) -> Bool {
  corners = [(-1, -1), (-1, 1), (1, -1), (1, 1)].map(((i, j)) => (2 * dx + i, 2 * dy + j))
  sides = corners.map(((x, y)) => x * step.north - y * step.east)
  dx * step.east + dy * step.north >= 0 and sides.any(s => s <= 0) and sides.any(s => s >= 0)
}

fn passes_next_to_center(step: Step, dx: Int, dy: Int) -> Bool {
  dx * step.east + dy * step.north > 0 and [(-1, 0), (1, 0), (0, -1), (0, 1)].any(((i, j)) => {
    (dx * step.north - dy * step.east) * ((dx + i) * step.north - (dy + j) * step.east) < 0
  })
}

test "a line is uncertain just if it touches a hole, or goes between its center and the next" (
  width: SmallSide,
  height: SmallSide,
  count: DirectionCount,
  seed: u32,
) {
  elevations = Landscape.gentle.elevations(width * height, 15, seed)
  holes = List.filled_by(elevations.size, cell => cell).filter(cell => elevations[cell] == missing)
  for direction in 0..count {
    step = compass.step_of(direction, count)
    for cell, is_uncertain in marks_of(width, elevations, step) {
      expect is_uncertain == holes.any(hole => {
        (dx, dy) = (hole % width - cell % width, cell / width - hole / width)
        touches_square(step, dx, dy) or passes_next_to_center(step, dx, dy)
      })
    }
  }
}

fn has_wedge_flag(packed: Packed) -> Bool { (packed & 0b10) != 0 }

// The hole is reached by taking one step of each.
test "in every compass, a hole between two steps is in their wedge, and not in the next" {
  count = 8 * each(1..=max_directions / 8)
  for direction in 0..count {
    steps = List.filled_by(3, i => compass.step_of((direction + i) % count, count))
    (dx, dy) = (steps[0].east + steps[1].east, steps[0].north + steps[1].north)
    (width, height) = (dx.abs() + 1, dy.abs() + 1)
    eye = max(dy, 0) * width + max(-dx, 0)
    var elevations = List.filled(width * height, i32(0))
    elevations[eye - dy * width + dx] = missing
    terrain = terrain_of(width, elevations)
    expect has_wedge_flag(sweep(terrain, steps[0], steps[1], 0)[eye])
    expect not has_wedge_flag(sweep(terrain, steps[1], steps[2], 0)[eye])
  }
}
