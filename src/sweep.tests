import ./samples { Sample, terrain_of }

const east = Step { east: 1, north: 0 }
const west = Step { east: -1, north: 0 }

fn angles_of(width: Int, elevations: [i32], step: Step) -> List<u16> {
  sweep(terrain_of(width, elevations), step, 0).map(packed => unpack(packed).angle)
}

fn marks_of(width: Int, elevations: [i32], step: Step, edge_margin: Int = 0) -> List<Bool> {
  sweep(terrain_of(width, elevations), step, edge_margin).map(packed => unpack(packed).is_uncertain)
}

test "a wall's angle falls with distance, and is rounded up" {
  // From three meters away it's 18.4349 degrees.
  expect angles_of(4, [0, 0, 0, 1000], east) == [1844, 2657, 4500, 0]
  expect angles_of(4, [0, 0, 0, 1000], west) == [0, 0, 0, 0]
}

test "a far peak shows over a near ridge only if it looks higher" {
  expect angles_of(4, [0, 1000, 0, 2999], east)[0] == 4500
  expect angles_of(4, [0, 1000, 0, 6000], east)[0] == 6344
}

test "the first row is the north edge" {
  expect angles_of(1, [1000, 0], Step { east: 0, north: 1 }) == [0, 4500]
  expect angles_of(1, [1000, 0], Step { east: 0, north: -1 }) == [0, 0]
}

test "a slanting sight line doesn't jump over a thin wall" {
  // It meets the wall halfway between two cells, 1.118 meters away.
  expect angles_of(3, [0, 1118, 0, 0, 1118, 0], Step { east: 2, north: -1 })[0] == 4500
}

test "a hole marks the cells that look across it, even behind a ridge, and no others" {
  expect marks_of(5, [0, 9000, missing, 0, 0], east) == [true, true, true, false, false]
  expect angles_of(4, [0, 0, missing, 1000], east) == [1844, 2657, 9000, 0]
}

test "the margin marks the cells that look out over an edge that's close" {
  expect marks_of(4, [0, 0, 0, 0], east, 2000) == [false, false, true, true]
  expect marks_of(4, [0, 0, 0, 0], west, 2001) == [true, true, true, false]
}

test "the steepest cliff and the faintest rise both have an angle" {
  cliff: List<i32> = [missing + 1, i32.max_value()]
  rise: List<i32> = [0, 1]
  narrow = Terrain { ..terrain_of(2, cliff), cell_size: 1 }
  wide = Terrain { ..terrain_of(2, rise), cell_size: Int.max_value() }
  expect unpack(sweep(narrow, east, 0)[0]).angle == 9000
  expect unpack(sweep(wide, east, 0)[0]).angle == 1
}

// The plain version walks out from one cell, and looks at all the ground on the way.
fn plain_horizon(terrain: Terrain, x: Int, y: Int, step: Step, edge_margin: Int) -> Horizon {
  eye = terrain.elevations[y * terrain.width + x]
  if eye == missing { return Horizon { angle: 9000, is_uncertain: true } }

  parts = max(step.east.abs(), step.north.abs())
  var steepest = 0.0, farthest = 0.0, is_uncertain = false
  for k in 1..max(terrain.width, terrain.height) {
    (dx, dy) = (k * step.east, -k * step.north)
    (fine_x, fine_y) = (x * parts + dx, y * parts + dy)
    if not 0 <= fine_x <= (terrain.width - 1) * parts { break }
    if not 0 <= fine_y <= (terrain.height - 1) * parts { break }

    run = F64(dx * dx + dy * dy).sqrt() * F64(terrain.cell_size)
    farthest = run / F64(parts)
    a = terrain.elevations[fine_y / parts * terrain.width + fine_x / parts]
    b = terrain.elevations[fine_y.ceil_div(parts) * terrain.width + fine_x.ceil_div(parts)]
    if a == missing or b == missing {
      is_uncertain = true
      continue
    }

    rise = (Int(a) - eye) * parts + (Int(b) - a) * (fine_x % parts + fine_y % parts)
    steepest = max(steepest, F64(rise) / run)
  }

  angle = (steepest.atan().to_degrees() * 100.0).ceil().to_int() else panic("it's finite")
  Horizon { angle: u16(angle), is_uncertain: is_uncertain or farthest < F64(edge_margin) }
}

test "a sweep finds what looking out from each cell does" (sample: Sample, meters: u8) {
  edge_margin = Int(meters) % 4 * 1000
  elevations = sample.elevations()
  terrain = terrain_of(sample.width, elevations)
  for direction in 0..40 {
    step = compass.step_of(direction, 40)
    for cell, packed in sweep(terrain, step, edge_margin) {
      expect unpack(packed)
        == plain_horizon(terrain, cell % sample.width, cell / sample.width, step, edge_margin)
    }
  }
}

test "a horizon that's certain is the same whatever the holes hide" (sample: Sample, hidden: i32) {
  holed = sample.elevations()
  whole = holed.map(elevation => if elevation == missing { hidden } else { elevation })
  for direction in 0..24 {
    step = compass.step_of(direction, 24)
    truth = sweep(terrain_of(sample.width, whole), step, 0)
    for cell, packed in sweep(terrain_of(sample.width, holed), step, 0) {
      if not unpack(packed).is_uncertain { expect packed == truth[cell] }
    }
  }
}
