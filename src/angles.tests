// The proofs stop at `of_slope`, so this checks it by the tangent, which it doesn't use.
test "a slope is rounded up to the next hundredth of a degree, on each side of every one" {
  (count, length) = each((1, 1e12), (2500, 4e8), (16_000_000, 62_500.0))
  for angle in 1..right_angle {
    rise = 1e12 * (F64(angle) / 100.0).to_radians().tan()
    below = (rise * (1.0 - 1e-9)).floor().to_int() else panic("it's finite")
    above = (rise * (1.0 + 1e-9)).ceil().to_int() else panic("it's finite")
    expect of_slope(below, count, length) == angle
    expect of_slope(above, count, length) == angle + 1
  }
}

test of_slope {
  1, 1, 1.0               => some(4500)
  90_000, 3, 30_000.0     => some(4500)
  1, 16_000_000, 1e21     => some(1)
  Int.max_value(), 1, 1.0 => some(9000)
}
