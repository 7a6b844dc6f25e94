// The grids that sites are chosen from, and what they say about a rectangle of cells.

import ./problem { Problem }
import ./squares { Summary }
import ./terrain { Terrain, missing }

// All that's known about a map. Each grid has one item for each of the terrain's cells.
pub data Survey {
  terrain: Terrain,
  // These two are what `fill_sunlight` wrote. If an elevation changes, sweep and fill them again.
  minutes: [u16],
  uncertain: [u8],
  // Anything but 0 excludes a cell.
  excluded: [u8],
}

pub spec fn Survey.is_valid(self) -> Bool {
  cells = @terrain.width * @terrain.height
  @terrain.is_valid()
    and @minutes.size == cells
    and @uncertain.size == cells
    and @excluded.size == cells
}

pub fn Survey.problem(self) -> Problem? {
  claim (result is none) == @is_valid()

  if @terrain.problem() is some(problem) { return problem }
  cells = @terrain.elevations.size
  if @minutes.size != cells or @uncertain.size != cells or @excluded.size != cells {
    return :wrong_grid_size
  }

  none
}

spec fn Survey.minutes_at(self, x: Int, y: Int) -> Int {
  @minutes.get(y * @terrain.width + x) else 0
}

spec fn Survey.is_uncertain(self, x: Int, y: Int) -> Bool {
  @uncertain.get(y * @terrain.width + x) != 0
}

spec fn Survey.is_unusable(self, x: Int, y: Int) -> Bool {
  @terrain.elevation(x, y) == missing or @excluded.get(y * @terrain.width + x) != 0
}

// The cells from column `west` up to `east`, in the rows from `north` up to `south`.
pub spec data Area { survey: Survey, west: Int, east: Int, north: Int, south: Int }

pub spec fn Survey.area(self, x: Int, y: Int, columns: Int, rows: Int) -> Area {
  Area { survey: self, west: x, east: x + columns, north: y, south: y + rows }
}

pub spec fn Area.minutes(self) -> Int { range_list(@north, @south).sum(y => @minutes_in_row(y)) }

spec fn Area.minutes_in_row(self, y: Int) -> Int {
  range_list(@west, @east).sum(x => @survey.minutes_at(x, y))
}

// Each of its cells has at least that many minutes.
pub spec fn Area.has_throughout(self, least: Int) -> Bool {
  every y in @north..@south {
    every x in @west..@east { @survey.minutes_at(x, y) >= least }
  }
}

pub spec fn Area.has_uncertain(self) -> Bool {
  any y in @north..@south {
    any x in @west..@east { @survey.is_uncertain(x, y) }
  }
}

// One of its cells is missing or excluded.
pub spec fn Area.has_unusable(self) -> Bool {
  any y in @north..@south {
    any x in @west..@east { @survey.is_unusable(x, y) }
  }
}

// These are the elevations of its lowest and its highest cell.
pub spec fn Area.spans(self, lowest: Int, highest: Int) -> Bool {
  @has_elevation(lowest) and @has_elevation(highest) and every y in @north..@south {
    every x in @west..@east { lowest <= @survey.terrain.elevation(x, y) <= highest }
  }
}

spec fn Area.has_elevation(self, elevation: Int) -> Bool {
  any y in @north..@south {
    any x in @west..@east { @survey.terrain.elevation(x, y) == elevation }
  }
}

pub spec fn Area.has_summary(self, summary: Summary) -> Bool {
  opaque
  @spans(summary.lowest, summary.highest)
    and summary.minutes == @minutes()
    and summary.has_uncertain == @has_uncertain()
    and summary.has_unusable == @has_unusable()
}

// Summarizes one square by reading each of its cells. Strips is faster for all of a map's squares.
pub fn Survey.square_at(self, x: Int, y: Int, side: Int) -> Summary {
  proved require @is_valid(), side >= 1
  proved require 0 <= x <= @terrain.width - side, 0 <= y <= @terrain.height - side
  claim @area(x, y, side, side).has_summary(result)

  var square = @strip_at(x, y, side)
  for rows in 1..side {
    strip = @strip_at(x, y + rows, side)
    proof row_joins(@area(x, y, side, rows), square, strip)
    square = square.joined(strip)
  }

  square
}

fn Survey.strip_at(self, x: Int, y: Int, side: Int) -> Summary {
  proved require @is_valid(), side >= 1
  proved require 0 <= x <= @terrain.width - side, 0 <= y < @terrain.height
  claim @area(x, y, side, 1).has_summary(result)

  start = y * @terrain.width + x
  var strip = @summary_of(start)
  for columns in 1..side {
    cell = @summary_of(start + columns)
    proof cell_joins(@area(x, y, columns, 1), strip, cell)
    strip = strip.joined(cell)
  }

  strip
}

// Every run of `side` cells in each row. A square is a run of these down a column.
pub type Strips { pub readonly survey: Survey, pub readonly side: Int, rows: List<List<Summary>> }
  claim 1 <= @side <= @rows.size and @rows.size == @survey.terrain.height
  claim every y, row in @rows { @survey.has_strips(row, y, @side) }

spec fn Survey.has_strips(self, strips: [Summary], y: Int, side: Int) -> Bool {
  strips.size == @terrain.width - side + 1
    and every x, strip in strips { @area(x, y, side, 1).has_summary(strip) }
}

pub fn Strips.new(survey: Survey, side: Int) -> Strips {
  proved require survey.is_valid(), 1 <= side <= min(survey.terrain.width, survey.terrain.height)
  claim identical(result.survey, survey) and result.side == side

  Strips {
    survey,
    side,
    rows: List.filled_by(survey.terrain.height, y => survey.strips_in_row(y, side)),
  }
}

fn Survey.strips_in_row(self, y: Int, side: Int) -> List<Summary> {
  proved require @is_valid(), 0 <= y < @terrain.height, 1 <= side <= @terrain.width
  claim @has_strips(result, y, side)

  cells = List.filled_by(@terrain.width, x => @summary_of(y * @terrain.width + x))
  spec singles = cells
  strips = squares.runs(cells, side)
  prove every x, strip in strips { @area(x, y, side, 1).has_summary(strip) } by {
    cells_make_a_strip(@area(x, y, side, 1), singles, strip)
  }

  strips
}

fn Survey.summary_of(self, cell: Int) -> Summary {
  proved require @is_valid(), 0 <= cell < @terrain.elevations.size

  elevation = @terrain.elevations[cell]
  Summary {
    lowest: elevation,
    highest: elevation,
    minutes: @minutes[cell],
    has_uncertain: @uncertain[cell] != 0,
    has_unusable: elevation == missing or @excluded[cell] != 0,
  }
}

// Summarizes each square whose west side is in column x, from north to south.
pub fn Strips.squares_at(self, x: Int) -> List<Summary> {
  proved require 0 <= x <= @survey.terrain.width - @side
  claim result.size == @survey.terrain.height - @side + 1
  claim every y, square in result { @survey.area(x, y, @side, @side).has_summary(square) }

  column = List.filled_by(@rows.size, y => @rows[y][x])
  spec strips = column
  found = squares.runs(column, @side)
  prove every y, square in found { @survey.area(x, y, @side, @side).has_summary(square) } by {
    strips_make_a_square(@survey.area(x, y, @side, @side), strips, square)
  }

  found
}

spec fn Survey.is_summary_of_cell(self, summary: Summary, x: Int, y: Int) -> Bool {
  summary.lowest == @terrain.elevation(x, y)
    and summary.highest == summary.lowest
    and summary.minutes == @minutes_at(x, y)
    and summary.has_uncertain == @is_uncertain(x, y)
    and summary.has_unusable == @is_unusable(x, y)
}

proof fn cells_make_a_strip(area: Area, cells: [Summary], strip: Summary) {
  require area.south == area.north + 1, strip.sums_up(cells, area.west, area.east)
  require every x, cell in cells { area.survey.is_summary_of_cell(cell, x, area.north) }
  claim area.has_summary(strip)

  prove strip.minutes == area.minutes_in_row(area.north)
}

proof fn strips_make_a_square(area: Area, strips: [Summary], square: Summary) {
  require square.sums_up(strips, area.north, area.south)
  require every y, strip in strips { Area { ..area, north: y, south: y + 1 }.has_summary(strip) }
  claim area.has_summary(square)

  prove every y in area.north..area.south { strips[y].minutes == area.minutes_in_row(y) }
  prove square.has_uncertain == area.has_uncertain()
  prove square.has_unusable == area.has_unusable()
  prove area.spans(square.lowest, square.highest)
}

proof fn cell_joins(area: Area, strip: Summary, cell: Summary) {
  require area.south == area.north + 1, area.has_summary(strip)
  require area.survey.is_summary_of_cell(cell, area.east, area.north)
  claim if strip.joined(cell) returns both {
    Area { ..area, east: area.east + 1 }.has_summary(both)
  }
}

proof fn row_joins(area: Area, rows: Summary, strip: Summary) {
  require area.has_summary(rows)
  require Area { ..area, north: area.south, south: area.south + 1 }.has_summary(strip)
  claim if rows.joined(strip) returns both {
    Area { ..area, south: area.south + 1 }.has_summary(both)
  }
}
