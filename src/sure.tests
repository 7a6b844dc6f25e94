import random
import /sunhours { fill_sure_minutes }
import ./ceiling { is_too_low }
import ./compass { DirectionCount, Step }
import ./lands { Land, Totals, certain, day_of, land_of, level_land, marked }
import ./samples { Landscape }
import ./terrain { missing }

// One sun is exactly on an angle of 45°, and the other is just above it.
fn pair(azimuth: Int) -> List<Sun> {
  [Sun { azimuth, altitude: 4500, minutes: 20 }, Sun { azimuth, altitude: 4501, minutes: 40 }]
}

fn south_and_north() -> List<Sun> {
  pair(18_000) + [
    Sun { azimuth: 18_000, altitude: 3000, minutes: 10 },
    Sun { azimuth: 0, altitude: 3000, minutes: 80 },
  ]
}

fn wide_land(holes: [(Int, Int)]) -> Land { level_land(41, 41, holes, directions: 64) }

test "a marked cell is still sure of the suns that don't mark it" {
  land = level_land(1, 12, [(0, 11)])
  expect land.day_at(0, each(0, 10), south_and_north()) == marked(150, 80)
  expect land.day_at(0, 11, south_and_north()) == marked(0, 0)
}

test "a hole between two sight lines leaves a sun on either of them sure" {
  land = wide_land([(21, 21), (22, 40)])
  expect land.day_at(20, 0, pair(17_714)) == marked(60, 0)
  for azimuth in [17_287, 18_000] { expect land.day_at(20, 0, pair(azimuth)) == certain(60) }
}

test "a sun isn't sure if its line leaves the map within the margin" {
  land = Land { ..level_land(11, 11), margin: 100_000 }
  for (x, y) in [(6, 5), (5, 5), (4, 4)] { expect land.day_at(x, y, pair(13_500)) == marked(60, 0) }
  expect land.day_at(2, 2, pair(13_500)) == certain(60)
}

test "a sun is sure if it's above the ceiling at the hole, which is overhead for a neighbor" {
  (ceiling, far, near) = each((100_000, 120, 80), (1, 150, 80), (0, 150, 150))
  day = day_of(level_land(1, 12, [(0, 11)]).under(i32(ceiling)).swept(), south_and_north())
  expect [0, 10, 11].map(cell => day.at(cell))
    == [marked(150, far), marked(150, near), marked(0, 0)]
}

test "the ceiling is seen from the cell's own ground, and a ridge still hides the sun" {
  var land = level_land(1, 12, [(0, 11)])
  land.elevations[0] = 20_000
  land.elevations[2] = 40_000
  expect land.under(each(10_000, 120_000)).day_at(0, 0, south_and_north()) == marked(120, 120)
  expect land.under(120_001).day_at(0, 0, south_and_north()) == marked(120, 80)
  expect land.day_at(0, 0, south_and_north()) == marked(120, 80)
}

test "between two sight lines, the nearest hole counts, of those that mark the cell" {
  suns = pair(17_714)
  expect wide_land([(22, 40)]).under(390_000).day_at(20, 0, suns) == marked(60, 40)
  expect wide_land([(22, 40), (19, 5)]).under(390_000).day_at(20, 0, suns) == marked(60, 40)

  land = wide_land([(21, 21), (22, 40)])
  expect land.under(390_000).day_at(20, 0, suns) == marked(60, 0)
  expect land.under(200_000).day_at(20, 0, suns) == marked(60, 40)
  for azimuth in [17_287, 18_000] {
    expect land.under(390_000).day_at(20, 0, pair(azimuth)) == certain(60)
  }
}

test "the ceiling stands where a line leaves the map, or at a nearer hole that it grazes" {
  land = Land { ..level_land(11, 11), margin: 100_000, ceiling: 50_000 }
  expect [(6, 5), (5, 5), (4, 4), (2, 2)].map(((x, y)) => land.day_at(x, y, pair(13_500)))
    == [marked(60, 0), marked(60, 40), marked(60, 60), certain(60)]

  holed = Land { ..level_land(11, 11, [(8, 7)]), margin: 100_000 }
  expect holed.under(50_000).day_at(5, 5, pair(13_500)) == marked(60, 0)
  expect holed.under(20_000).day_at(5, 5, pair(13_500)) == marked(60, 40)
}

test "the widest margin marks every cell, and only a sun that clears the ceiling is sure" {
  land = Land { ..level_land(1, 13, directions: 64), cell_size: 100_000, margin: Int.max_value() }
  day = day_of(land.under(1_200_000).swept(), pair(18_000))
  expect day.at(0) == marked(60, 40)
  for cell in 1..13 { expect day.at(cell) == marked(60, 0) }
}

test "night and an empty table give nothing, and the longest table may all be sure" {
  land = level_land(1, 1)
  expect land.day_at(0, 0, []) == certain(0)
  expect land.day_at(0, 0, [Sun { azimuth: 0, altitude: each(0, -9000), minutes: 9 }]) == certain(0)
  expect land.day_at(0, 0, [Sun { azimuth: 0, altitude: 1, minutes: 65_535 }]) == certain(65_535)
}

test "totaling sure minutes refuses a bad grid or table, and writes nothing" {
  horizons = level_land(1, 1).swept()
  bad = pair(0) + pair(36_001)
  long = pair(0) + [Sun { azimuth: 0, altitude: 1, minutes: 65_476 }]
  var grid = [u16(7)], too_large = [u16(7), 7]
  expect fill_sure_minutes(horizons, bad, edit too_large) fails :wrong_grid_size
  expect fill_sure_minutes(horizons, bad, edit grid) fails :bad_sun(2)
  expect fill_sure_minutes(horizons, long, edit grid) fails :too_many_minutes
  expect grid == [7] and too_large == [7, 7]
}

// The plain version works from the rules' own words, for one cell and one sun at a time.
fn Land.is_plainly_sure(self, horizons: Horizons, cell: Int, sun: Sun) -> Bool {
  (x, y) = (cell % @width, cell / @width)
  flanks = [-1, 1].map(way => {
    horizons.azimuths.find_min_by(each => (way * (each - sun.azimuth)).floor_mod(36_000))
      else panic("there are directions")
  })

  seen = flanks.filter_map(direction => horizons.at(x, y, direction))
  if seen.any(horizon => sun.altitude <= horizon.angle) { return false }

  steps = flanks.map(direction => compass.step_of(direction, @directions))
  var gaps = steps.filter_map(step => @plain_exit(x, y, step))
  for hole, elevation in @elevations {
    if elevation != missing { continue }

    (east, north) = (hole % @width - x, y - hole / @width)
    if would_mark(steps, east, north) { gaps.push(max(east.abs(), north.abs()) - 1) }
  }

  gap = gaps.min() else return true
  ceiling = @ceiling else return false
  rise = Int(ceiling) - @elevations[cell]
  rise <= 0
    or F64(sun.altitude) > (F64(rise).atan2(F64(gap * @cell_size)).to_degrees() * 100.0).ceil()
}

// A hole there is between the two lines, or one of them touches its square, or passes between its
// center and a neighbor's.
fn would_mark(steps: [Step], east: Int, north: Int) -> Bool {
  asides = steps.map(step => east * step.north - north * step.east)
  for i, step in steps {
    touches = 2 * asides[i].abs() <= step.east.abs() + step.north.abs()
    passes = asides[i].abs() < step.east.abs() or asides[i].abs() < step.north.abs()
    if east * step.east + north * step.north > 0 and (touches or passes) { return true }
  }

  asides[0] > 0 and asides[1] < 0
}

// Walks a line off the map, and returns the columns or rows that took, if they're within the
// margin.
fn Land.plain_exit(self, x: Int, y: Int, step: Step) -> Int? {
  parts = max(step.east.abs(), step.north.abs())
  var advanced = 0
  while 0 <= x * parts + (advanced + 1) * step.east <= (@width - 1) * parts
      and 0 <= y * parts - (advanced + 1) * step.north <= (@elevations.size / @width - 1) * parts {
    advanced += 1
  }

  squared = (advanced * @cell_size).pow(2) * (step.east.pow(2) + step.north.pow(2))
  if squared < (@margin * parts).pow(2) { advanced } else { none }
}

fn Land.expect_plain_day(self, suns: [Sun]) {
  horizons = @swept()
  unbounded = Land { ..self, ceiling: none }.swept()
  expect horizons.grids == unbounded.grids

  usual = day_of(unbounded, suns)
  day = day_of(horizons, suns)
  for cell in 0..@elevations.size {
    totals = day.at(cell)
    sure = suns.sum(sun => if @is_plainly_sure(horizons, cell, sun) { sun.minutes } else { 0 })
    expect totals == Totals { ..usual.at(cell), sure }
    expect if totals.mark == 1 { sure <= totals.minutes } else { sure == totals.minutes }
  }
}

type MapSide = Int where 1 <= it <= 20

data Scene {
  width: MapSide,
  height: MapSide,
  landscape: Landscape,
  directions: DirectionCount,
  seed: u32,
}

// Its ceiling is often the lowest that's allowed, and its compass is often coarse.
fn Scene.land(self, edit rng: random.Rng) -> Land {
  elevations = @landscape.elevations(@width * @height, [3, 20, 100][rng.below(3)], @seed)
  directions = if rng.below(8) == 0 { @directions } else { 8 + @directions % 64 }
  margin = rng.below(2) * rng.below(20) * 500
  land = land_of(@width, elevations, 1000, directions)
  heights = elevations.sorted()
  lowest = heights[heights.partition_point(height => is_too_low(land.terrain(), margin, height))]
  ceiling = if rng.below(5) == 0 { none } else { i32.of(lowest + rng.below(2) * rng.below(9000)) }
  Land { ..land, margin, ceiling }
}

// Each has a bit of its own in a total, and half of them stand on swept directions.
fn Land.random_suns(self, edit rng: random.Rng) -> List<Sun> {
  azimuths = compass.azimuths(@directions)
  List.filled_by(16, i => Sun {
    azimuth: if i % 2 == 0 { azimuths[rng.below(@directions)] } else { rng.below(36_001) },
    altitude: rng.below(9001),
    minutes: 1 << i,
  })
}

test "the sure minutes are what the rules give, and a ceiling changes nothing else" (scene: Scene) {
  var rng = random.new(u64(scene.seed) + 1)
  land = scene.land(edit rng)
  land.expect_plain_day(land.random_suns(edit rng))
}

test "sure minutes follow the rules on a map of several tiles, for a sun on each side of north" {
  elevations =
    List.filled_by(3 * 2777, i => if i % 4100 == 0 { missing } else { i32(i * i % 1999) })
  suns =
    [35_999, 36_000, 0, 1].map(azimuth => Sun { azimuth, altitude: 300, minutes: 1 + azimuth % 7 })
  land_of(3, elevations).under(200_000).expect_plain_day(suns)
}

test "filling in the holes, up to any ceiling, takes away no row that was sure" (scene: Scene) {
  var rng = random.new(u64(scene.seed) + 1)
  land = scene.land(edit rng)
  suns = land.random_suns(edit rng)
  top = land.ceiling else i32.max_value()
  first_day = day_of(land.swept(), suns)

  // The second filling is uneven, and leaves some holes open.
  for fillings in [[top, top, top], [top, min(top, 0), missing]] {
    elevations =
      land.elevations.map(known => if known == missing { fillings[rng.below(3)] } else { known })
    for cell, later in day_of(Land { ..land, elevations, ceiling: none }.swept(), suns).minutes {
      expect (later & first_day.sure[cell]) == first_day.sure[cell]
    }
  }
}
