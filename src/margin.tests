const east = Step { east: 1, north: 0 }
const slant = Step { east: -3, north: 4 }  // A pace along it is 1.25 cells long.

test in_paces {
  east, 30_000, 0                            => 0
  east, 30_000, 1                            => 1
  east, 30_000, 90_000                       => 3
  east, 30_000, 90_001                       => 4
  slant, 1000, 2500                          => 2
  slant, 1000, 2501                          => 3
  east, Int.max_value() - 1, Int.max_value() => 2
  slant, 1, Int.max_value()                  => max_side
}
