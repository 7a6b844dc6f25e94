import ./lands { Land, certain, day_of, hour, level_land, marked }

test "minutes, marks and sure minutes reach the last cell, wherever it falls in its tile" {
  cells = 2 * tile_size + each(-1, 0, 1)
  day = day_of(Land { ..level_land(cells, 1), margin: 1 }.swept(), hour(9000))
  for cell in 0..cells - 1 { expect day.at(cell) == certain(60) }
  expect day.at(cells - 1) == marked(60, 0)
}
