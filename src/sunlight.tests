import random
import /sunhours { fill_sunlight }
import ./compass { DirectionCount }
import ./lands { Day, day_of }
import ./samples { Landscape, Sample, terrain_of }
import ./terrain { missing }

fn swept(width: Int, elevations: [i32]) -> Horizons {
  Horizons.new(terrain_of(width, elevations), 8, 0)
}

fn sun_at(azimuth: Int, altitude: Int, minutes: Int = 10) -> Sun {
  Sun { azimuth, altitude, minutes }
}

test "a valley's floor loses the morning and the evening" {
  suns = [sun_at(9000, 3000, 1), sun_at(18000, 7000, 10), sun_at(27000, 3000, 100)]
  expect day_of(swept(5, [1000, 0, 0, 0, 1000]), suns).minutes == [111, 11, 111, 110, 111]
}

test "the sun has to be above the horizon, and not on it" {
  wall = swept(2, [0, 1000])
  expect day_of(wall, [sun_at(9000, 4500)]).minutes == [0, 10]
  expect day_of(wall, [sun_at(9000, 4501)]).minutes == [10, 10]
}

test "between two directions, the higher horizon holds" {
  wall = swept(2, [0, 1000])
  expect day_of(wall, [sun_at(each(4501, 13499), 4000)]).minutes[0] == 0
  expect day_of(wall, [sun_at(each(4500, 13500), 4000)]).minutes[0] == 10
}

test "the sun passes north without a break" {
  wall = swept(1, [1000, 0])
  expect day_of(wall, [sun_at(each(35999, 36000, 0, 1), 4000)]).minutes == [10, 0]
}

test "night and an empty table give no sun and no doubt, even on a summit" {
  summit = swept(3, [9000, missing, 0])
  nothing = Day { minutes: [0, 0, 0], uncertain: [0, 0, 0], sure: [0, 0, 0] }
  expect day_of(summit, [sun_at(9000, each(0, -1, -9000))]) == nothing
  expect day_of(summit, []) == nothing
}

test "a hole gets no sun, and marks only the cells that look across it at the sun" {
  day = day_of(swept(3, [0, missing, 0]), [sun_at(9000, 9000)])
  expect day.minutes == [10, 0, 10] and day.uncertain == [1, 1, 0]
}

// This makes the one call, since `day_of` would fail even if only its other call refused.
fn expect_too_long(horizons: Horizons, suns: [Sun]) {
  var day = day_of(horizons, [])
  expect fill_sunlight(horizons, suns, edit day.minutes, edit day.uncertain) fails :too_many_minutes
}

test "a cell can hold the longest table" {
  suns = [sun_at(0, 100, max_minutes - 1), sun_at(0, 100, 1)]
  expect day_of(swept(1, [0]), suns).minutes == [65_535]
  expect_too_long(swept(1, [0]), [sun_at(0, 100, each(max_minutes, Int.max_value())), suns[1]])
}

test "a bad row of the sun table is named, and nothing is written" {
  bad = each(sun_at(-1, 0), sun_at(36001, 0), sun_at(0, 9001), sun_at(0, -9001), sun_at(0, 0, -1))
  var minutes = [u16(7)], uncertain = [u8(7)]
  expect fill_sunlight(
    swept(1, [0]),
    [sun_at(0, 100), bad],
    edit minutes,
    edit uncertain,
  ) fails :bad_sun(1)
  expect minutes == [7] and uncertain == [7]
}

test "a grid of minutes or marks that has the wrong size is refused" {
  (first, second) = each((1, 2), (2, 1), (3, 3))
  var minutes = List.filled(first, u16(0)), uncertain = List.filled(second, u8(0))
  expect fill_sunlight(swept(2, [0, 0]), [], edit minutes, edit uncertain) fails :wrong_grid_size
}

// The plain version turns from the sun each way, to the first direction that it meets.
fn plain_flanks(horizons: Horizons, azimuth: Int) -> List<Int> {
  [-1, 1].map(way => {
    horizons.azimuths.find_min_by(each => (way * (each - azimuth)).floor_mod(36_000))
      else panic("there are directions")
  })
}

// This goes by a center's bearing, and knows nothing of steps. A center that's near enough to a
// sight line for rounding to matter marks that line anyway.
fn lies_between(horizons: Horizons, flanks: [Int], cell: Int, other: Int) -> Bool {
  east = other % horizons.width - cell % horizons.width
  north = cell / horizons.width - other / horizons.width
  bearing = F64(east).atan2(F64(north)).to_degrees() * 100.0
  (from, to) = (horizons.azimuths[flanks[0]], horizons.azimuths[flanks[1]])
  turned = bearing - F64(from) + if bearing < 0.0 { 36_000.0 } else { 0.0 }
  0.0 < turned < F64((to - from).floor_mod(36_000))
}

fn expect_plain_day(horizons: Horizons, elevations: [i32], suns: [Sun]) {
  if suns.sum(sun => sun.minutes) > 65_535 {
    expect_too_long(horizons, suns)
    return
  }

  day = day_of(horizons, suns)
  holes = List.filled_by(elevations.size, cell => cell).filter(cell => elevations[cell] == missing)
  for cell in 0..day.minutes.size {
    var minutes = 0, is_uncertain = false
    for sun in suns {
      flanks = plain_flanks(horizons, sun.azimuth)
      seen = flanks.filter_map(direction => {
        horizons.at(cell % horizons.width, cell / horizons.width, direction)
      })

      if seen.all(horizon => sun.altitude > horizon.angle) { minutes += sun.minutes }
      if sun.altitude <= 0 { continue }
      if seen.any(horizon => horizon.is_uncertain) { is_uncertain = true }
      if holes.any(hole => lies_between(horizons, flanks, cell, hole)) { is_uncertain = true }
    }

    expect day.minutes[cell] == minutes and day.uncertain[cell] == Int(is_uncertain)
  }
}

test "minutes and marks follow from the horizons" (sample: Sample, rows: List<(u8, u8, u8)>) {
  suns = rows.map(((a, b, c)) => sun_at(Int(a) * 141, 9000 - Int(b) * 40, c))
  elevations = sample.elevations()
  expect_plain_day(Horizons.new(terrain_of(sample.width, elevations), 16, 1500), elevations, suns)
}

test "minutes and marks follow from a fine compass's horizons, on and beside each direction" {
  elevations = Landscape.rugged.elevations(4 * 3, 10, 2)
  horizons = Horizons.new(terrain_of(4, elevations), each(64, 360), 1200)
  for azimuth in horizons.azimuths {
    for offset in -1..=1 {
      expect_plain_day(horizons, elevations, [sun_at((azimuth + offset).floor_mod(36_000), 3000)])
    }
  }
}

test "a table's many short rows may add up to 65,535 minutes, and no further" {
  suns = List.filled(284, sun_at(0, 9000, 230)) + [sun_at(0, 9000, each(215, 216))]
  expect_plain_day(swept(1, [0]), [0], suns)
}

type WideSide = Int where 1 <= it <= 40

// On a small map, or with many holes or suns, the lines alone would mark nearly every cell.
test "a few holes on a wide map mark just the cells that the rules give" (
  width: WideSide,
  height: WideSide,
  count: DirectionCount,
  seed: u32,
) {
  var rng = random.new(seed)
  elevations = Landscape.rugged.elevations(width * height, 1 + width * height / 4, seed)
  horizons = Horizons.new(terrain_of(width, elevations), min(count, 8 + 8 * rng.below(8)), 0)
  for _ in 0..4 {
    expect_plain_day(horizons, elevations, [sun_at(rng.below(36_001), 3000)])
  }
}

test "a map of several tiles gets minutes and marks up to its last cell" {
  elevations = List.filled_by(3 * 2777, i => if i == 5000 { missing } else { i32(i * i % 1999) })
  expect_plain_day(swept(3, elevations), elevations, [
    sun_at(10000, 3000, 1),
    sun_at(18000, 2000, 2),
  ])
}
