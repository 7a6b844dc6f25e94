// Summarizes runs of cells, in time that doesn't depend on their length. Doing that along the rows
// and then down the columns gives every square in a grid.

import ./area { Area, Band, totals_add_up }

// A summary of some cells, which can be joined with that of their neighbors.
pub trait Joinable: Plain + Equal { joined(self, other: Self) -> Self }

// Some grids of one map, and what they say about its cells.
pub trait Grids: Copy {
  type Summary: Joinable

  width(self) -> Int
  height(self) -> Int
  spec is_valid(self) -> Bool
  spec has_summary(self, area: Area, summary: Self.Summary) -> Bool

  summary_at(self, x: Int, y: Int) -> Self.Summary
    proved require @is_valid(), 0 <= x < @width(), 0 <= y < @height()
    claim @has_summary(Area(x, y, 1, 1), result)
}

// Summarizes each run of `length` items, by van Herk's method. If the items are cut into blocks of
// that length, a run is the tail of one block and the head of the next. The grids and the band only
// tell the proof which cells the items stand for.
internal fn runs<G: Grids>(
  take items: List<G.Summary>,
  length: Int,
  grids: ProofOnly<G>,
  band: ProofOnly<Band>,
) -> List<G.Summary> {
  require 1 <= length <= items.size
  spec singles = old items
  proved require every i, item in items { grids.has_summary(band.part(i, i + 1), item) }
  claim result.size == singles.size - length + 1
  claim every i, run in result { grids.has_summary(band.part(i, i + length), run) }

  count = items.size
  var block = 0
  while block <= count - length {
    // The runs that start before this block are done, and the rest is untouched.
    invariant every i in 0..min(block, count - length + 1) {
      grids.has_summary(band.part(i, i + length), items[i])
    }

    invariant every i in block..count { items[i] == singles[i] }

    next_block = block + length
    for at in reverse block..next_block - 1 {
      invariant every i in 0..block { grids.has_summary(band.part(i, i + length), items[i]) }
      invariant every i in at..next_block { grids.has_summary(band.part(i, next_block), items[i]) }
      invariant every i in block..count { at <= i < next_block or items[i] == singles[i] }

      proof neighbors_join(grids, band, items[at], items[at + 1], at, at + 1, next_block)
      items[at] = items[at].joined(items[at + 1])
    }

    if next_block == count { break }

    // The next block hasn't been touched yet, so it still has single items.
    var head = items[next_block]
    for start in block + 1..min(next_block, count - length + 1) {
      invariant every i in 0..start { grids.has_summary(band.part(i, i + length), items[i]) }

      // The head has the next block's items that the last run reached, or else its first.
      invariant grids.has_summary(
        band.part(next_block, max(start + length - 1, next_block + 1)),
        head,
      )

      end = start + length
      if start > block + 1 {
        proof neighbors_join(grids, band, head, items[end - 1], next_block, end - 1, end)
        head = head.joined(items[end - 1])
      }

      proof neighbors_join(grids, band, items[start], head, start, next_block, end)
      items[start] = items[start].joined(head)
    }

    block = next_block
  }

  items.truncate(count - length + 1)
  items
}

internal proof fn neighbors_join<G: Grids>(
  grids: G,
  band: Band,
  a: G.Summary,
  b: G.Summary,
  start: Int,
  middle: Int,
  end: Int,
) {
  require start < middle < end
  require grids.has_summary(band.part(start, middle), a),
    grids.has_summary(band.part(middle, end), b)
  claim if a.joined(b) returns both { grids.has_summary(band.part(start, end), both) }

  totals_add_up(band, start, middle, end, grids.width())
}
