// Tests the whole library against geometry that can be worked out by hand.

import math { pi }
import random
import ./src/compass { DirectionCount }
import ./src/samples { Sample, terrain_of }
import ./src/terrain { Terrain, missing }

const size = 21
const middle = size / 2

// The sun for each of the twelve hours' minutes at an equinox, at 28 degrees north.
fn equinox() -> List<Sun> {
  latitude = 28.0.to_radians()
  List.filled_by(720, minute => {
    turned = pi * (F64(minute) + 0.5) / 720.0
    azimuth = turned.cos().atan2(-latitude.sin() * turned.sin())
    altitude = (latitude.cos() * turned.sin()).asin()
    Sun {
      azimuth: hundredths(azimuth).floor_mod(36_000),
      altitude: hundredths(altitude),
      minutes: 1,
    }
  })
}

fn hundredths(radians: F64) -> Int {
  (radians.to_degrees() * 100.0).round().to_int() else panic("it's finite")
}

// Returns the sun on the floor of a V-shaped valley whose walls rise at 45 degrees.
fn floor_minutes(runs_north: Bool, directions: Int) -> Int {
  elevations = List.filled_by(size * size, cell => {
    across = if runs_north { cell % size } else { cell / size }
    i32(1000 * (across - middle).abs())
  })

  horizons = Horizons.new(terrain_of(size, elevations), directions, 0)
  var minutes = List.filled(size * size, u16(0)), uncertain = List.filled(size * size, u8(0))
  fill_sunlight(horizons, equinox(), edit minutes, edit uncertain)
  minutes[middle * size + middle]
}

test "a north-south valley gets no more than its true sun, and nears it with more directions" {
  // The sun is over the walls within atan(cos 28°) = 41.44° of noon, which is 331.5 minutes.
  totals = [8, 32, 64].map(directions => floor_minutes(true, directions))
  expect totals.is_sorted() and 328 <= totals[2] <= 331
}

test "an east-west valley nears its true sun with more directions" {
  // The sun's path leans 28° from upright, so it's over the south wall for all 720 minutes. It
  // skims that wall for hours, which is where taking the higher of two horizons costs most.
  totals = [8, 32, 64, 128].map(directions => floor_minutes(false, directions))
  expect totals.is_sorted() and totals[2] >= 720 * 90 / 100 and totals[3] >= 720 * 95 / 100
}

// This ties together what the proofs take as given: each direction's step, its length and its
// azimuth, and the angle of a slope.
test "on a tilted plane, each horizon is the plane's slope toward its azimuth" {
  directions = 8 * each(1..=45)
  (cell_size, to_east, to_north) = each((10, 0.3, 0.7), (30_000, -0.3, -0.7))
  elevations = List.filled_by(9, cell => {
    height = F64(cell_size) * (to_east * F64(cell % 3) - to_north * F64(cell / 3))
    i32(height.round().to_int() else panic("it's finite"))
  })

  horizons = Horizons.new(Terrain { width: 3, height: 3, cell_size, elevations }, directions, 0)
  for direction in 0..directions {
    azimuth = (F64(horizons.azimuth(direction) else panic("it was swept")) / 100.0).to_radians()
    slope = max(to_east * azimuth.sin() + to_north * azimuth.cos(), 0.0)
    horizon = horizons.at(1, 1, direction) else panic("it was swept")

    // The angle is rounded up. Rounding the azimuth moves it by under 0.4 on a plane this steep.
    expect -0.4 < F64(horizon.angle) - slope.atan().to_degrees() * 100.0 < 1.4
  }
}

fn day_on(terrain: Terrain, suns: [Sun]) -> (List<u16>, List<u8>) {
  cells = terrain.elevations.size
  var minutes = List.filled(cells, u16(0)), uncertain = List.filled(cells, u8(0))
  fill_sunlight(Horizons.new(terrain, 64, 0), suns, edit minutes, edit uncertain)
  (minutes, uncertain)
}

test "filling in the holes only takes sun away, and only from marked cells" (
  sample: Sample,
  hidden: i32,
  azimuth: u16,
) {
  suns = List.filled_by(9, i => Sun {
    azimuth: (Int(azimuth) + 150 * i) % 36_000,
    altitude: 1000 * i,
    minutes: 1 << i,
  })

  holed = sample.elevations()
  whole = holed.map(elevation => if elevation == missing { hidden } else { elevation })
  (minutes, uncertain) = day_on(terrain_of(sample.width, holed), suns)
  (truth, _) = day_on(terrain_of(sample.width, whole), suns)
  for cell, elevation in holed {
    if elevation == missing {
      expect minutes[cell] == 0 and uncertain[cell] == 1
    } else {
      expect truth[cell] == minutes[cell] or (truth[cell] < minutes[cell] and uncertain[cell] == 1)
    }
  }
}

test "a hole on the map's edge marks a cell that looks at the sun across it" {
  // From the northwest cell, a sun at 124° is straight across the hole.
  corner: List<i32> = [0, 0, 0, 0, 0, missing]
  (_, inland) = day_on(terrain_of(3, corner), [Sun { azimuth: 12_400, altitude: 100, minutes: 1 }])

  // This cell is on the edge too, and the sun is a little south of its missing neighbor's center.
  row: List<i32> = [0, missing]
  (_, on_edge) = day_on(terrain_of(2, row), [Sun { azimuth: 10_000, altitude: 100, minutes: 1 }])

  expect (inland[0], on_edge[0]) == (1, 1)
}

test "the sun doesn't shine through a wall or a tower that it meets at a slant" {
  // Toward 129°, the top of this wall is 6.36 m from the northwest cell, and so 25.3° up.
  wall = List.filled_by(8 * 8, cell => i32(if cell / 8 == 4 { 3000 } else { 0 }))
  (by_wall, _) = day_on(terrain_of(8, wall), [Sun { azimuth: 12_900, altitude: 2200, minutes: 1 }])

  // Toward 124°, the line reaches the last row halfway up the tower's side, which is 70° up.
  tower: List<i32> = [0, 0, 0, 0, 0, 10_000]
  (by_tower, _) = day_on(terrain_of(3, tower), [Sun { azimuth: 12_400, altitude: 100, minutes: 1 }])

  expect [by_wall[0], by_tower[0]] == [0, 0]
}

// Level ground on a square map, with holes in these columns and rows.
fn level_ground(side: Int, holes: [(Int, Int)]) -> List<i32> {
  List.filled_by(side * side, cell => if holes.has((cell % side, cell / side)) {
    missing
  } else {
    0
  })
}

fn square_map(elevations: [i32]) -> Terrain {
  side = elevations.size.isqrt()
  Terrain { width: side, height: side, cell_size: 10_000, elevations }
}

// Returns the minutes and the marks that an hour of one sun gives.
fn hour_on(horizons: Horizons, azimuth: Int, altitude: Int = 3000) -> (List<u16>, List<u8>) {
  cells = horizons.width * horizons.height
  var minutes = List.filled(cells, u16(0)), uncertain = List.filled(cells, u8(0))
  fill_sunlight(horizons, [Sun { azimuth, altitude, minutes: 60 }], edit minutes, edit uncertain)
  (minutes, uncertain)
}

fn hour_at(horizons: Horizons, x: Int, y: Int, azimuth: Int, altitude: Int = 3000) -> (u16, u8) {
  (minutes, uncertain) = hour_on(horizons, azimuth, altitude)
  (minutes[y * horizons.width + x], uncertain[y * horizons.width + x])
}

fn horizon_toward(horizons: Horizons, x: Int, y: Int, azimuth: Int) -> (u16, Bool) {
  direction = horizons.azimuths.find(azimuth) else panic("it was swept")
  horizon = horizons.at(x, y, direction) else panic("it's on the map")
  (horizon.angle, horizon.is_uncertain)
}

test "a sight line doesn't slip through a diagonal row of holes" {
  horizons = Horizons.new(square_map(level_ground(4, [(3, 0), (2, 1), (1, 2), (0, 3)])), 8, 0)
  for at in [0, 1] {
    expect hour_at(horizons, at, at, 13_500) == (60, 1)
    expect horizon_toward(horizons, at, at, 13_500) == (0, true)
  }

  expect hour_at(horizons, 2, 2, 13_500) == (60, 0)
}

test "a hole's corner marks a line that touches it, even on the map's outline" {
  horizons = Horizons.new(square_map(level_ground(2, [(1, 0)])), 8, 0)
  known = [(0, 0), (0, 1), (1, 1)]
  expect known.map(((x, y)) => hour_at(horizons, x, y, 13_500)) == [(60, 1), (60, 0), (60, 0)]
  expect known.map(((x, y)) => hour_at(horizons, x, y, 4500)) == [(60, 1), (60, 1), (60, 1)]
}

// From (20, 0), this hole is between the sight lines at 172.87° and 180°, and touches neither.
fn far_hole() -> List<i32> { level_ground(41, [(22, 40)]) }

test "a hole between two sight lines marks the cell, but neither horizon" {
  horizons = Horizons.new(square_map(far_hole()), 64, 0)
  expect hour_at(horizons, 20, 0, 17_714) == (60, 1)
  for azimuth in [17_287, 18_000] {
    expect horizon_toward(horizons, 20, 0, azimuth) == (0, false)
  }
}

test "it does so for any sun that's up between those lines, and for no other" {
  horizons = Horizons.new(square_map(far_hole()), 64, 0)
  for azimuth in [17_288, 17_999] { expect hour_at(horizons, 20, 0, azimuth) == (60, 1) }
  for azimuth in [17_287, 18_000, 18_001] { expect hour_at(horizons, 20, 0, azimuth) == (60, 0) }
  expect hour_at(horizons, 20, 0, 17_714, altitude: 0) == (0, 0)
}

test "it does so between the last direction and north" {
  horizons = Horizons.new(square_map(level_ground(41, [(18, 0)])), 64, 0)
  expect hour_at(horizons, 20, 40, 35_714) == (60, 1)
  for azimuth in [36_000, 0] { expect hour_at(horizons, 20, 40, azimuth) == (60, 0) }
}

test "it does so from behind a ridge" {
  var elevations = far_hole()
  elevations[10 * 41..11 * 41].fill(100_000)
  horizons = Horizons.new(square_map(elevations), 64, 0)
  expect hour_at(horizons, 20, 0, 17_714) == (0, 1)
  expect horizon_toward(horizons, 20, 0, 18_000) == (4500, false)
}

test "a patch whose sun passes over a hole is marked, and so loses a tie" {
  elevations = far_hole()
  terrain = square_map(elevations)
  (minutes, uncertain) = hour_on(Horizons.new(terrain, 64, 0), 17_714)
  excluded = List.filled_by(
    41 * 41,
    cell => u8(if cell / 41 < 2 and cell % 41 is 20 | 21 | 30 | 31 { 0 } else { 1 }),
  )
  request = Request { side: 2, max_relief: 0, count: 5 }
  expect rank_patches(Survey { terrain, minutes, uncertain, excluded }, request) == [
    Patch { x: 30, y: 0, total_minutes: 240, relief: 0, is_uncertain: false },
    Patch { x: 20, y: 0, total_minutes: 240, relief: 0, is_uncertain: true },
  ]
}

// The straight line from a cell's center toward an azimuth goes through the square of the cell
// that's `east` columns and `north` rows away. It's there while it's in both that column and row.
fn goes_through(azimuth: Int, east: Int, north: Int) -> Bool {
  radians = (F64(azimuth) / 100.0).to_radians()
  var enters = 0.0, leaves = F64.infinity()
  for (offset, speed) in [(east, radians.sin()), (north, radians.cos())] {
    (a, b) = ((F64(offset) - 0.5) / speed, (F64(offset) + 0.5) / speed)
    (enters, leaves) = (max(enters, min(a, b)), min(leaves, max(a, b)))
  }

  enters < leaves
}

type MapSide = Int where 2 <= it <= 30

test "a cell whose line to the sun goes through a hole is marked, and so is its patch" (
  width: MapSide,
  height: MapSide,
  count: DirectionCount,
  seed: u32,
) {
  var rng = random.new(seed)
  holes = List.filled_by(1 + rng.below(3), _ => rng.below(width * height))
  elevations = List.filled_by(width * height, cell => if holes.has(cell) { missing } else { 0 })
  terrain = terrain_of(width, elevations)
  excluded = List.filled(width * height, u8(0))

  // A coarse compass has the widest gaps.
  horizons = Horizons.new(terrain, if seed % 4 == 0 { count } else { 8 + count % 32 }, 0)
  for _ in 0..8 {
    azimuth = rng.below(36_001)
    (minutes, uncertain) = hour_on(horizons, azimuth, 1 + rng.below(9000))
    request = Request { side: 2, max_relief: 0, count: width * height }
    sites = rank_patches(Survey { terrain, minutes, uncertain, excluded }, request)
    for cell, mark in uncertain {
      (x, y) = (cell % width, cell / width)
      if holes.any(hole => goes_through(azimuth, hole % width - x, y - hole / width)) {
        expect mark == 1
        expect sites.all(
          site => site.is_uncertain or not (0 <= x - site.x < 2 and 0 <= y - site.y < 2)
        )
      }
    }
  }
}
