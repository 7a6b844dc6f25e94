// Summarizes every square of a given side in a grid, in time that doesn't depend on the side.

// What matters about some cells, to someone who's looking for a site.
pub data Summary {
  lowest: i32,
  highest: i32,
  minutes: Int,
  has_uncertain: Bool,
  has_unusable: Bool,
}

fn Summary.joined(self, other: Summary) -> Summary {
  Summary {
    lowest: min(@lowest, other.lowest),
    highest: max(@highest, other.highest),
    minutes: @minutes + other.minutes,
    has_uncertain: @has_uncertain or other.has_uncertain,
    has_unusable: @has_unusable or other.has_unusable,
  }
}

// Calls `visit` with the northwest corner and the summary of each square that fits in the grid.
// `summary_of` summarizes the cell at an index.
pub fn each_square(
  width: Int,
  height: Int,
  side: Int,
  summary_of: fn(Int) -> Summary,
  visit: fn(Int, Int, Summary),
) {
  require side >= 1

  if side > width or side > height { return }

  rows = List.filled_by(height, y => runs(width, side, x => summary_of(y * width + x)))
  for x in 0..=width - side {
    for y, square in runs(height, side, y => rows[y][x]) { visit(x, y, square) }
  }
}

// Summarizes each run of `length` among `count` items, by van Herk's method. If the items are cut
// into blocks of that length, a run is the tail of one block and the head of the next.
fn runs(count: Int, length: Int, item: fn(Int) -> Summary) -> List<Summary> {
  require 1 <= length <= count
  claim result.size == count - length + 1

  var tails = List.filled_by(count, i => item(i))
  for block in 0..=count - length by length {
    next_block = block + length
    for i in reverse block..next_block - 1 { tails[i] = tails[i].joined(tails[i + 1]) }
    if next_block == count { break }

    // The next block hasn't been touched yet, so it still has single items.
    var head = tails[next_block]
    for start in block + 1..min(next_block, count - length + 1) {
      if start > block + 1 { head = head.joined(tails[start + length - 1]) }
      tails[start] = tails[start].joined(head)
    }
  }

  tails.truncate(count - length + 1)
  tails
}
