import ./samples { terrain_of }

fn angles_east(elevations: [i32], edge_margin: Int, ceiling: i32) -> List<u16> {
  terrain = terrain_of(elevations.size, elevations)
  angles_in(terrain, fan.on_line(2, 8), edge_margin, ceiling)
}

test "the angle to the ceiling is overhead beside a hole, falls with distance, and is rounded up" {
  // Across three meters it's 18.4349 degrees.
  expect angles_east([0, 0, 0, 0, missing], 0, 1000) == [1844, 2657, 4500, 9000, 9000]
}

test "the angle to the ceiling is level from a cell that's as high, even beside a hole" {
  expect angles_east([1001, 999, 1000, missing], 0, 1000)[..3] == [0, 6, 0]
}

test "the ceiling stands at an edge that's within the margin, unless a hole is nearer" {
  expect angles_east([0, 0, 0, 0], 2000, 1000) == [9000, 9000, 4500, 9000]
  expect angles_east([0, 0, 0, 0], 2001, 1000) == [9000, 2657, 4500, 9000]
  expect angles_east([0, 0, missing, 0], Int.max_value(), 1000)[0] == 4500
}

test "the highest ceiling over the lowest cell has an angle, and so has the lowest ceiling" {
  expect angles_east([missing + 1, 0, missing], 0, i32.max_value())[0] == 9000
  expect angles_east([i32.max_value(), 0, missing], 0, missing)[0] == 0
}

test "a ceiling is too low for a cell on a hole's side, or on the edge if there's a margin" {
  (peak, edge_margin) = (each(0..25), each(0, 1))
  var elevations = List.filled(25, i32(0))
  elevations[peak] = 1
  elevations[12] = missing
  terrain = terrain_of(5, elevations)
  is_by_hole = peak is 7 | 11 | 13 | 17
  is_on_edge = (peak % 5 is 0 | 4) or (peak / 5 is 0 | 4)
  expect is_too_low(terrain, edge_margin, 0) == (is_by_hole or (is_on_edge and edge_margin > 0))
  expect not is_too_low(terrain, edge_margin, 1)
}
