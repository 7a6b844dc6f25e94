test "eight directions are the points of the compass" {
  expect azimuths(8) == [0, 4500, 9000, 13500, 18000, 22500, 27000, 31500]
}

test step_of {
  0, 32  => Step { east: 0, north: 1 }
  1, 32  => Step { east: 1, north: 4 }
  2, 32  => Step { east: 1, north: 2 }
  8, 32  => Step { east: 1, north: 0 }
  11, 32 => Step { east: 4, north: -3 }
  20, 32 => Step { east: -1, north: -1 }
  31, 32 => Step { east: -1, north: 4 }
}

test "every compass starts at north and goes once around, clockwise" {
  for count in 8..=max_directions by 8 {
    all = azimuths(count)
    expect all.size == count and all[0] == 0 and all[count - 1] < full_turn
    for i in 1..count { expect all[i - 1] < all[i] }
  }
}

test "in every compass, each azimuth points along its step, and no wide gap is left" {
  for count in 8..=max_directions by 8 {
    all = azimuths(count)
    for direction, azimuth in all {
      step = step_of(direction, count)
      (east, north) = (F64(step.east), F64(step.north))
      radians = (F64(azimuth) / 100.0).to_radians()
      ahead = east * radians.sin() + north * radians.cos()
      aside = east * radians.cos() - north * radians.sin()
      expect aside.abs() <= ahead * 0.005.to_radians().tan()

      // The widest gap is beside an axis, where it's under 4 / pi of an even share.
      next = all.get(direction + 1) else full_turn
      expect (next - azimuth) * count <= full_turn * 128 / 100
    }
  }
}

test "an azimuth is flanked by the nearest direction on each side" {
  points = azimuths(8)
  expect flanks(points, 1) == Flanks { before: 0, after: 1 }
  expect flanks(points, 17999) == Flanks { before: 3, after: 4 }
  expect flanks(points, 18000) == Flanks { before: 4, after: 4 }
  expect flanks(points, 35999) == Flanks { before: 7, after: 0 }
  expect flanks(points, 36000) == Flanks { before: 0, after: 0 }
}

test "a step's length is the distance between its ends" {
  expect Step { east: 0, north: -1 }.length(30_000) == 30_000.0
  expect Step { east: -3, north: 4 }.length(250) == 1250.0
  expect Step { east: 45, north: 28 }.length(1) == 53.0
}
