// Summarizes the squares of a map, whichever grids a ranking reads.

import ./area { Area }
import ./squares { Grids, neighbors_join, runs }

// Summarizes one square by reading each of its cells. Strips is faster for all of a map's squares.
internal fn square_at<G: Grids>(grids: G, x: Int, y: Int, side: Int) -> G.Summary {
  proved require grids.is_valid(), side >= 1
  proved require 0 <= x <= grids.width() - side, 0 <= y <= grids.height() - side
  claim grids.has_summary(Area(x, y, side, side), result)

  var square = strip_at(grids, x, y, side)
  for rows in 1..side {
    strip = strip_at(grids, x, y + rows, side)
    proof neighbors_join(grids, :columns(x, x + side), square, strip, y, y + rows, y + rows + 1)
    square = square.joined(strip)
  }

  square
}

fn strip_at<G: Grids>(grids: G, x: Int, y: Int, side: Int) -> G.Summary {
  proved require grids.is_valid(), side >= 1
  proved require 0 <= x <= grids.width() - side, 0 <= y < grids.height()
  claim grids.has_summary(Area(x, y, side, 1), result)

  var strip = grids.summary_at(x, y)
  for columns in 1..side {
    cell = grids.summary_at(x + columns, y)
    proof neighbors_join(grids, :row(y), strip, cell, x, x + columns, x + columns + 1)
    strip = strip.joined(cell)
  }

  strip
}

// Every run of `side` cells in each row. A square is a run of these down a column.
internal type Strips<G: Grids> {
  pub readonly grids: G,
  pub readonly side: Int,
  rows: List<List<G.Summary>>,
}
  claim 1 <= @side <= @rows.size and @rows.size == @grids.height()
  claim every y, row in @rows { are_strips(row, @grids, y, @side) }

spec fn are_strips<G: Grids>(strips: [G.Summary], grids: G, y: Int, side: Int) -> Bool {
  strips.size == grids.width() - side + 1
    and every x, strip in strips { grids.has_summary(Area(x, y, side, 1), strip) }
}

internal fn Strips.new(take grids: G, side: Int) -> Strips<G> {
  proved require grids.is_valid(), 1 <= side <= min(grids.width(), grids.height())
  claim identical(result.grids, old grids) and result.side == side

  rows = List.filled_by(grids.height(), y => strips_in_row(grids, y, side))
  Strips { grids, side, rows }
}

fn strips_in_row<G: Grids>(grids: G, y: Int, side: Int) -> List<G.Summary> {
  proved require grids.is_valid(), 0 <= y < grids.height(), 1 <= side <= grids.width()
  claim are_strips(result, grids, y, side)

  cells = List.filled_by(grids.width(), x => grids.summary_at(x, y))
  runs<G>(cells, side, proof_only(grids), proof_only(:row(y)))
}

// Summarizes each square whose west side is in column x, from north to south.
internal fn Strips.squares_at(self, x: Int) -> List<G.Summary> {
  proved require 0 <= x <= @grids.width() - @side
  claim result.size == @grids.height() - @side + 1
  claim every y, square in result { @grids.has_summary(Area(x, y, @side, @side), square) }

  column = List.filled_by(@rows.size, y => @rows[y][x])
  runs<G>(column, @side, proof_only(@grids), proof_only(:columns(x, x + @side)))
}
