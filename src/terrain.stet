// The caller's elevation grid.

import ./problem { Problem }

// The elevation of a cell for which the map has no data. It's C's INT32_MIN.
export const missing: i32 = -2_147_483_648

// The most cells in a row or a column. It keeps a sweep's exact arithmetic within 64 bits.
export const max_side = 16_000_000

pub type Side = Int where 1 <= it <= max_side

// Like every grid here, it's in rows from north to south, each of which runs from west to east.
pub data Terrain {
  width: Int,
  height: Int,
  // The distance between the centers of neighboring cells, in millimeters.
  cell_size: Int,
  // The ground at each cell's center, in millimeters above any datum, or `missing`.
  elevations: [i32],
}

pub spec fn Terrain.is_valid(self) -> Bool {
  1 <= @width <= 16_000_000
    and 1 <= @height <= 16_000_000
    and @cell_size > 0
    and @elevations.size == @width * @height
}

pub spec fn Terrain.elevation(self, x: Int, y: Int) -> Int {
  @elevations.get(y * @width + x) else missing
}

pub spec fn Terrain.is_hole(self, x: Int, y: Int) -> Bool {
  0 <= x < @width and 0 <= y < @height and @elevation(x, y) == missing
}

// Terrain has no `where`, since breaking one would abort the caller, who should get a Problem.
pub fn Terrain.problem(self) -> Problem? {
  claim (result is none) == @is_valid()

  if not (1 <= @width <= max_side and 1 <= @height <= max_side) { return :bad_side }
  if @cell_size <= 0 { return :bad_cell_size }
  if @elevations.size != @width * @height { return :wrong_grid_size }
  none
}

// Returns its width and its height.
pub fn Terrain.sides(self) -> (Side, Side) {
  proved require @is_valid()

  (@width, @height)
}

// Returns the index of the cell in column x and row y, or none if that's off the map.
pub fn Terrain.cell_at(self, x: Int, y: Int) -> Int? {
  proved require @is_valid()

  if 0 <= x < @width and 0 <= y < @height { y * @width + x } else { none }
}

pub fn Terrain.has_hole_at(self, x: Int, y: Int) -> Bool {
  proved require @is_valid()
  claim result == @is_hole(x, y)

  @cell_at(x, y) is some(cell) and @elevations[cell] == missing
}
