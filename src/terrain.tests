fn problem_of(width: Int, height: Int, cell_size: Int) -> Problem? {
  elevations: List<i32> = [0, 1, 2, missing, 4, 5]
  Terrain { width, height, cell_size, elevations }.problem()
}

test problem_of {
  3, 2, 1000                          => none
  1, 6, 1                             => none
  3, 3, 1000                          => some(:wrong_grid_size)
  2, 2, 1000                          => some(:wrong_grid_size)
  0, 2, 1000                          => some(:bad_side)
  -3, -2, 1000                        => some(:bad_side)
  3, max_side + 1, 1000               => some(:bad_side)
  Int.max_value(), Int.max_value(), 1 => some(:bad_side)
  3, 2, 0                             => some(:bad_cell_size)
}
