// Summarizes runs of cells, in time that doesn't depend on their length. Doing that along the rows
// and then down the columns gives every square in a grid.

// What matters about some cells, to someone who's looking for a site.
pub data Summary {
  lowest: i32,
  highest: i32,
  minutes: Int,
  has_uncertain: Bool,
  has_unusable: Bool,
}

pub fn Summary.joined(self, other: Summary) -> Summary {
  Summary {
    lowest: min(@lowest, other.lowest),
    highest: max(@highest, other.highest),
    minutes: @minutes.checked_add(other.minutes) else panic("no memory holds so many cells"),
    has_uncertain: @has_uncertain or other.has_uncertain,
    has_unusable: @has_unusable or other.has_unusable,
  }
}

// It says just what the items from `start` up to `end` say between them.
pub spec fn Summary.sums_up(self, items: [Summary], start: Int, end: Int) -> Bool {
  opaque
  0 <= start < end <= items.size
    and (every i in start..end { @lowest <= items[i].lowest and items[i].highest <= @highest })
    and (any i in start..end { items[i].lowest == @lowest })
    and (any i in start..end { items[i].highest == @highest })
    and @minutes == range_list(start, end).sum(i => items[i].minutes)
    and @has_uncertain == (any i in start..end { items[i].has_uncertain })
    and @has_unusable == (any i in start..end { items[i].has_unusable })
}

// Summarizes each run of `length` items, by van Herk's method. If the items are cut into blocks of
// that length, a run is the tail of one block and the head of the next.
pub fn runs(take items: List<Summary>, length: Int) -> List<Summary> {
  require 1 <= length <= items.size
  spec singles = old items
  claim result.size == singles.size - length + 1
  claim every i, run in result { run.sums_up(singles, i, i + length) }

  count = items.size
  prove every i, item in singles { item.sums_up(singles, i, i + 1) }
  var block = 0
  while block <= count - length {
    // The runs that start before this block are done, and the rest is untouched.
    invariant every i in 0..min(block, count - length + 1) {
      items[i].sums_up(singles, i, i + length)
    }

    invariant every i in block..count { items[i] == singles[i] }

    next_block = block + length
    for at in reverse block..next_block - 1 {
      invariant every i in 0..block { items[i].sums_up(singles, i, i + length) }
      invariant every i in at..next_block { items[i].sums_up(singles, i, next_block) }
      invariant every i in block..count { at <= i < next_block or items[i] == singles[i] }

      proof neighbors_join(items[at], items[at + 1], singles, at, at + 1, next_block)
      items[at] = items[at].joined(items[at + 1])
    }

    if next_block == count { break }

    // The next block hasn't been touched yet, so it still has single items.
    var head = items[next_block]
    for start in block + 1..min(next_block, count - length + 1) {
      invariant every i in 0..start { items[i].sums_up(singles, i, i + length) }
      invariant head.sums_up(singles, next_block, max(start + length - 1, next_block + 1))

      end = start + length
      if start > block + 1 {
        proof neighbors_join(head, items[end - 1], singles, next_block, end - 1, end)
        head = head.joined(items[end - 1])
      }

      proof neighbors_join(items[start], head, singles, start, next_block, end)
      items[start] = items[start].joined(head)
    }

    block = next_block
  }

  items.truncate(count - length + 1)
  items
}

proof fn neighbors_join(
  a: Summary,
  b: Summary,
  items: [Summary],
  start: Int,
  middle: Int,
  end: Int,
) {
  require a.sums_up(items, start, middle), b.sums_up(items, middle, end)
  claim if a.joined(b) returns both { both.sums_up(items, start, end) }
}
