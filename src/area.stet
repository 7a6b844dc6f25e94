// Names a rectangle of cells, for claims. None of it is built.

// The cells from column `west` up to `east`, in the rows from `north` up to `south`.
pub spec data Area { west: Int, east: Int, north: Int, south: Int }

pub spec fn Area.new(x: Int, y: Int, columns: Int, rows: Int) -> Area {
  Area { west: x, east: x + columns, north: y, south: y + rows }
}

pub spec fn Area.is_on_map(self, width: Int, height: Int) -> Bool {
  0 <= @west and @east <= width and 0 <= @north and @south <= height
}

pub spec fn Area.overlaps(self, other: Area) -> Bool {
  @west < other.east and other.west < @east and @north < other.south and other.north < @south
}

// Adds up its cells in a grid of that width.
pub spec fn Area.total(self, grid: [u16], width: Int) -> Int {
  range_list(@north, @south).sum(y => total_in_row(grid, width, y, @west, @east))
}

spec fn total_in_row(grid: [u16], width: Int, y: Int, west: Int, east: Int) -> Int {
  range_list(west, east).sum(x => value_at(grid, width, x, y))
}

// Each of its cells has at least that much in the grid.
pub spec fn Area.has_throughout(self, least: Int, grid: [u16], width: Int) -> Bool {
  every y in @north..@south {
    every x in @west..@east { value_at(grid, width, x, y) >= least }
  }
}

spec fn value_at(grid: [u16], width: Int, x: Int, y: Int) -> Int { grid.get(y * width + x) else 0 }

// One row of the map, or the columns from the first up to the second.
pub spec type Band = row(Int) | columns(Int, Int)

// Its cells from `start` up to `end`, counted along its length.
pub spec fn Band.part(self, start: Int, end: Int) -> Area {
  match self {
    :row(y) => Area { west: start, east: end, north: y, south: y + 1 }
    :columns(west, east) => Area { west, east, north: start, south: end }
  }
}

pub proof fn totals_add_up(band: Band, start: Int, middle: Int, end: Int, width: Int) {
  require start <= middle <= end
  claim every grid: [u16] {
    band.part(start, end).total(grid, width)
      == band.part(start, middle).total(grid, width) + band.part(middle, end).total(grid, width)
  } by {
    if band is :row(y) { cells_add_up(grid, width, y, start, middle, end) }
    if band is :columns(_, _) { rows_add_up(grid, width, band.part(start, end), middle) }
  }
}

proof fn cells_add_up(grid: [u16], width: Int, y: Int, west: Int, middle: Int, east: Int) {
  require west <= middle <= east
  claim total_in_row(grid, width, y, west, east)
    == total_in_row(grid, width, y, west, middle) + total_in_row(grid, width, y, middle, east)
}

proof fn rows_add_up(grid: [u16], width: Int, area: Area, middle: Int) {
  require area.north <= middle <= area.south
  claim area.total(grid, width)
    == Area { ..area, south: middle }.total(grid, width)
      + Area { ..area, north: middle }.total(grid, width)
}
