import ./samples { terrain_of }
import ./terrain { missing }

// It's three cells wide and two high, with a tower in its southeast corner.
const yard: List<i32> = [0, 0, 0, 0, 0, 1000]

test "each cell sees a tower in the direction where it stands" {
  horizons = Horizons.new(terrain_of(3, yard), 8, 0)
  angles_from = [(2, 0), (1, 0), (0, 1)].map(((x, y)) => {
    List.filled_by(8, direction => horizons.at(x, y, direction)?.angle else panic("on the map"))
  })

  expect angles_from[0] == [0, 0, 0, 0, 4500, 0, 0, 0]
  expect angles_from[1] == [0, 0, 0, 3527, 0, 0, 0, 0]
  expect angles_from[2] == [0, 0, 2657, 0, 0, 0, 0, 0]
  expect horizons.azimuth(3) == 13500
}

test "there's no horizon off the map, or in a direction that wasn't swept" {
  horizons = Horizons.new(terrain_of(3, yard), 8, 0)
  expect horizons.at(each(-1, 3), 0, 0) is none
  expect horizons.at(0, each(-1, 2), 0) is none
  expect horizons.at(0, 0, each(-1, 8)) is none
  expect horizons.azimuth(8) is none
}

test "a bad terrain, number of directions or margin is refused" {
  expect Horizons.new(terrain_of(4, yard), 8, 0) fails :wrong_grid_size
  expect Horizons.new(terrain_of(3, yard), each(-8, 0, 4, 12, 368), 0) fails :bad_direction_count
  expect Horizons.new(terrain_of(3, yard), 8, -1) fails :bad_edge_margin
  expect Horizons.new(terrain_of(3, yard), 360, Int.max_value()) succeeds
}

test "a ceiling is refused if it's below the known ground beside the unknown" {
  elevations: List<i32> = [9000, 5000, 0, 0, missing, 0, 0, 0, 0]
  terrain = Terrain { width: 3, height: 3, cell_size: 10_000, elevations }
  expect Horizons.with_ceiling(terrain, 8, 0, 5000) succeeds
  expect Horizons.with_ceiling(terrain, 8, 0, 4999) fails :ceiling_too_low
  expect Horizons.with_ceiling(terrain, 8, 1, 9000) succeeds
  expect Horizons.with_ceiling(terrain, 8, 1, 8999) fails :ceiling_too_low
}

test "a bad terrain, number of directions or margin is refused before a low ceiling" {
  holed: List<i32> = [1, missing, 1]
  expect Horizons.with_ceiling(terrain_of(2, holed), 8, 0, 0) fails :wrong_grid_size
  expect Horizons.with_ceiling(terrain_of(3, holed), 12, 0, 0) fails :bad_direction_count
  expect Horizons.with_ceiling(terrain_of(3, holed), 8, -1, 0) fails :bad_edge_margin
}
