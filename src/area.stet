// Names a rectangle of cells, for claims. None of it is built.

// The cells from column `west` up to `east`, in the rows from `north` up to `south`.
pub spec data Area { west: Int, east: Int, north: Int, south: Int }

pub spec fn Area.new(x: Int, y: Int, columns: Int, rows: Int) -> Area {
  Area { west: x, east: x + columns, north: y, south: y + rows }
}

// Adds up its cells in a grid of that width.
pub spec fn Area.total(self, grid: [u16], width: Int) -> Int {
  range_list(@north, @south).sum(y => @total_in_row(y, grid, width))
}

spec fn Area.total_in_row(self, y: Int, grid: [u16], width: Int) -> Int {
  range_list(@west, @east).sum(x => value_at(grid, width, x, y))
}

// Each of its cells has at least that much in the grid.
pub spec fn Area.has_throughout(self, least: Int, grid: [u16], width: Int) -> Bool {
  every y in @north..@south {
    every x in @west..@east { value_at(grid, width, x, y) >= least }
  }
}

spec fn value_at(grid: [u16], width: Int, x: Int, y: Int) -> Int { grid.get(y * width + x) else 0 }

// One row of the map, or the columns from the first up to the second.
pub spec type Band = row(Int) | columns(Int, Int)

// Its cells from `start` up to `end`, counted along its length.
pub spec fn Band.part(self, start: Int, end: Int) -> Area {
  match self {
    :row(y) => Area { west: start, east: end, north: y, south: y + 1 }
    :columns(west, east) => Area { west, east, north: start, south: end }
  }
}
