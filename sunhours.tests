// Tests the whole library against geometry that can be worked out by hand.

import math { pi }
import random
import ./src/compass { DirectionCount }
import ./src/lands { Day, Land, certain, day_of, hour, land_of, level_land, marked }
import ./src/samples { Sample }
import ./src/terrain { Terrain, missing }

const size = 21
const middle = size / 2

// The sun for each of the twelve hours' minutes at an equinox, at 28 degrees north.
fn equinox() -> List<Sun> {
  latitude = 28.0.to_radians()
  List.filled_by(720, minute => {
    turned = pi * (F64(minute) + 0.5) / 720.0
    azimuth = turned.cos().atan2(-latitude.sin() * turned.sin())
    altitude = (latitude.cos() * turned.sin()).asin()
    Sun {
      azimuth: hundredths(azimuth).floor_mod(36_000),
      altitude: hundredths(altitude),
      minutes: 1,
    }
  })
}

fn hundredths(radians: F64) -> Int {
  (radians.to_degrees() * 100.0).round().to_int() else panic("it's finite")
}

// Returns the sun on the floor of a V-shaped valley whose walls rise at 45 degrees.
fn floor_minutes(runs_north: Bool, directions: Int) -> Int {
  elevations = List.filled_by(size * size, cell => {
    across = if runs_north { cell % size } else { cell / size }
    i32(1000 * (across - middle).abs())
  })

  land_of(size, elevations, 1000, directions).day_at(middle, middle, equinox()).minutes
}

test "a north-south valley gets no more than its true sun, and nears it with more directions" {
  // The sun is over the walls within atan(cos 28°) = 41.44° of noon, which is 331.5 minutes.
  totals = [8, 32, 64].map(directions => floor_minutes(true, directions))
  expect totals.is_sorted() and 328 <= totals[2] <= 331
}

test "an east-west valley nears its true sun with more directions" {
  // The sun's path leans 28° from upright, so it's over the south wall for all 720 minutes. It
  // skims that wall for hours, which is where taking the higher of two horizons costs most.
  totals = [8, 32, 64, 128].map(directions => floor_minutes(false, directions))
  expect totals.is_sorted() and totals[2] >= 720 * 90 / 100 and totals[3] >= 720 * 95 / 100
}

// This ties together what the proofs take as given: each direction's step, its length and its
// azimuth, and the angle of a slope.
test "on a tilted plane, each horizon is the plane's slope toward its azimuth" {
  directions = 8 * each(1..=45)
  (cell_size, to_east, to_north) = each((10, 0.3, 0.7), (30_000, -0.3, -0.7))
  elevations = List.filled_by(9, cell => {
    height = F64(cell_size) * (to_east * F64(cell % 3) - to_north * F64(cell / 3))
    i32(height.round().to_int() else panic("it's finite"))
  })

  horizons = Horizons.new(Terrain { width: 3, height: 3, cell_size, elevations }, directions, 0)
  for direction in 0..directions {
    azimuth = (F64(horizons.azimuth(direction) else panic("it was swept")) / 100.0).to_radians()
    slope = max(to_east * azimuth.sin() + to_north * azimuth.cos(), 0.0)
    horizon = horizons.at(1, 1, direction) else panic("it was swept")

    // The angle is rounded up. Rounding the azimuth moves it by under 0.4 on a plane this steep.
    expect -0.4 < F64(horizon.angle) - slope.atan().to_degrees() * 100.0 < 1.4
  }
}

fn yard(width: Int, elevations: [i32]) -> Land {
  land_of(width, elevations, cell_size: 1000, directions: 64)
}

test "filling in the holes only takes sun away, and only from marked cells" (
  sample: Sample,
  hidden: i32,
  azimuth: u16,
) {
  suns = List.filled_by(9, i => Sun {
    azimuth: (Int(azimuth) + 150 * i) % 36_000,
    altitude: 1000 * i,
    minutes: 1 << i,
  })

  holed = sample.elevations()
  whole = holed.map(elevation => if elevation == missing { hidden } else { elevation })
  Day { minutes, uncertain, .. } = day_of(yard(sample.width, holed).swept(), suns)
  truth = day_of(yard(sample.width, whole).swept(), suns).minutes
  for cell, elevation in holed {
    if elevation == missing {
      expect minutes[cell] == 0 and uncertain[cell] == 1
    } else {
      expect truth[cell] == minutes[cell] or (truth[cell] < minutes[cell] and uncertain[cell] == 1)
    }
  }
}

test "a hole on the map's edge marks a cell that looks at the sun across it" {
  // From the northwest cell, a sun at 124° is straight across the hole.
  corner: List<i32> = [0, 0, 0, 0, 0, missing]
  inland = yard(3, corner).day_at(0, 0, hour(12_400, altitude: 100))

  // This cell is on the edge too, and the sun is a little south of its missing neighbor's center.
  row: List<i32> = [0, missing]
  on_edge = yard(2, row).day_at(0, 0, hour(10_000, altitude: 100))

  expect (inland.mark, on_edge.mark) == (1, 1)
}

test "the sun doesn't shine through a wall or a tower that it meets at a slant" {
  // Toward 129°, the top of this wall is 6.36 m from the northwest cell, and so 25.3° up.
  wall = List.filled_by(8 * 8, cell => i32(if cell / 8 == 4 { 3000 } else { 0 }))
  by_wall = yard(8, wall).day_at(0, 0, hour(12_900, altitude: 2200))

  // Toward 124°, the line reaches the last row halfway up the tower's side, which is 70° up.
  tower: List<i32> = [0, 0, 0, 0, 0, 10_000]
  by_tower = yard(3, tower).day_at(0, 0, hour(12_400, altitude: 100))

  expect [by_wall.minutes, by_tower.minutes] == [0, 0]
}

fn Land.horizon_toward(self, x: Int, y: Int, azimuth: Int) -> (u16, Bool) {
  horizons = @swept()
  direction = horizons.azimuths.find(azimuth) else panic("it was swept")
  horizon = horizons.at(x, y, direction) else panic("it's on the map")
  (horizon.angle, horizon.is_uncertain)
}

test "a sight line doesn't slip through a diagonal row of holes" {
  land = level_land(4, 4, [(3, 0), (2, 1), (1, 2), (0, 3)])
  for at in [0, 1] {
    expect land.day_at(at, at, hour(13_500)) == marked(60, 0)
    expect land.horizon_toward(at, at, 13_500) == (0, true)
  }

  expect land.day_at(2, 2, hour(13_500)) == certain(60)
}

test "a hole's corner marks a line that touches it, even on the map's outline" {
  land = level_land(2, 2, [(1, 0)])
  known = [(0, 0), (0, 1), (1, 1)]
  expect known.map(((x, y)) => land.day_at(x, y, hour(13_500)))
    == [marked(60, 0), certain(60), certain(60)]
  expect known.map(((x, y)) => land.day_at(x, y, hour(4500)))
    == [marked(60, 0), marked(60, 0), marked(60, 0)]
}

// From (20, 0), this hole is between the sight lines at 172.87° and 180°, and touches neither.
fn far_hole() -> Land { level_land(41, 41, [(22, 40)], directions: 64) }

test "a hole between two sight lines marks the cell, but neither horizon" {
  land = far_hole()
  expect land.day_at(20, 0, hour(17_714)) == marked(60, 0)
  for azimuth in [17_287, 18_000] { expect land.horizon_toward(20, 0, azimuth) == (0, false) }
}

test "a hole between two sight lines marks the cell only for a sun that's up between them" {
  land = far_hole()
  for azimuth in [17_288, 17_999] { expect land.day_at(20, 0, hour(azimuth)) == marked(60, 0) }
  for azimuth in [17_287, 18_000, 18_001] {
    expect land.day_at(20, 0, hour(azimuth)) == certain(60)
  }

  expect land.day_at(20, 0, hour(17_714, altitude: 0)) == certain(0)
}

test "a hole between the last sight line and north marks the cell" {
  land = level_land(41, 41, [(18, 0)], directions: 64)
  expect land.day_at(20, 40, hour(35_714)) == marked(60, 0)
  for azimuth in [36_000, 0] { expect land.day_at(20, 40, hour(azimuth)) == certain(60) }
}

test "a hole between two sight lines marks the cell even from behind a ridge" {
  var land = far_hole()
  land.elevations[10 * 41..11 * 41].fill(100_000)
  expect land.day_at(20, 0, hour(17_714)) == marked(0, 0)
  expect land.horizon_toward(20, 0, 18_000) == (4500, false)
}

test "a patch whose sun passes over a hole is marked, and so loses a tie" {
  var land = far_hole()
  land.day = day_of(land.swept(), hour(17_714))
  land.excluded = List.filled_by(
    41 * 41,
    cell => u8(if cell / 41 < 2 and cell % 41 is 20 | 21 | 30 | 31 { 0 } else { 1 }),
  )
  request = Request { side: 2, max_relief: 0, count: 5 }
  expect rank_patches(land.survey(), request) == [
    Patch { x: 30, y: 0, total_minutes: 240, relief: 0, is_uncertain: false },
    Patch { x: 20, y: 0, total_minutes: 240, relief: 0, is_uncertain: true },
  ]
}

test "a spire between two sight lines takes no sun, until more directions find it" {
  var land = level_land(41, 41, directions: 64)
  land.elevations[40 * 41 + 22] = 1_000_000
  expect land.day_at(20, 0, hour(17_714)) == certain(60)
  land.directions = 160
  expect land.day_at(20, 0, hour(17_714)) == certain(0)
}

test "the sun passes between raised cells that touch at their corners, but not a thicker wall" {
  (diagonals, minutes) = each((1, 60), (2, 0))
  wall = List.filled_by(4 * 4, cell => {
    i32(if 3 <= cell % 4 + cell / 4 < 3 + diagonals { 100_000 } else { 0 })
  })

  expect land_of(4, wall, directions: 64).day_at(0, 0, hour(13_500)) == certain(minutes)
}

test "a sun on a swept azimuth goes by that sight line, though its own line clips a far hole" {
  land = level_land(443, 505, [(442, 0)], directions: 64)
  horizons = land.swept()
  expect horizons.azimuths.has(4119) and goes_through(4119, 442, 504)
  expect day_of(horizons, hour(4119)).at(504 * 443) == certain(60)
  expect day_of(horizons, hour(4120)).at(504 * 443) == marked(60, 0)
}

// The straight line from a cell's center toward an azimuth goes through the square of the cell
// that's `east` columns and `north` rows away. It's there while it's in both that column and row.
fn goes_through(azimuth: Int, east: Int, north: Int) -> Bool {
  radians = (F64(azimuth) / 100.0).to_radians()
  var enters = 0.0, leaves = F64.infinity()
  for (offset, speed) in [(east, radians.sin()), (north, radians.cos())] {
    (a, b) = ((F64(offset) - 0.5) / speed, (F64(offset) + 0.5) / speed)
    (enters, leaves) = (max(enters, min(a, b)), min(leaves, max(a, b)))
  }

  enters < leaves
}

type MapSide = Int where 2 <= it <= 30

test "a cell whose line to the sun goes through a hole is marked, and so is its patch" (
  width: MapSide,
  height: MapSide,
  count: DirectionCount,
  seed: u32,
) {
  var rng = random.new(seed)
  holes = List.filled_by(1 + rng.below(3), _ => rng.below(width * height))
  elevations = List.filled_by(width * height, cell => if holes.has(cell) { missing } else { 0 })

  // A coarse compass has the widest gaps.
  var land = land_of(width, elevations, 1000, if seed % 4 == 0 { count } else { 8 + count % 32 })
  horizons = land.swept()
  for _ in 0..8 {
    azimuth = rng.below(36_001)
    land.day = day_of(horizons, hour(azimuth, 1 + rng.below(9000)))
    request = Request { side: 2, max_relief: 0, count: width * height }
    sites = rank_patches(land.survey(), request)
    for cell, mark in land.day.uncertain {
      (x, y) = (cell % width, cell / width)
      if holes.any(hole => goes_through(azimuth, hole % width - x, y - hole / width)) {
        expect mark == 1
        expect sites.all(
          site => site.is_uncertain or not (0 <= x - site.x < 2 and 0 <= y - site.y < 2)
        )
      }
    }
  }
}

test "each ranking refuses a bad side, then a cell size, then a grid's size, then a request" {
  (width, cell_size, cells, problem) = each(
    (0, 0, 3, Problem.bad_side),
    (2, 0, 3, Problem.bad_cell_size),
    (2, 10_000, 3, Problem.wrong_grid_size),
    (2, 10_000, 4, Problem.bad_request),
  )

  land = level_land(2, 2)
  terrain = Terrain { ..land.terrain(), width, cell_size }
  survey = Survey { ..land.survey(), terrain, minutes: land.day.minutes[..cells] }
  request = Request { side: 1, max_relief: 0, count: 1 }
  expect rank_patches(survey, request) fails problem
  expect rank_sure_patches(survey, request, land.day.sure, 0) fails problem
  expect rank_keeping_sites(survey, request, land.day.sure, 0, []) fails problem
}
