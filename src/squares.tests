fn numbered_cell(index: Int) -> Summary {
  elevation = i32(index * 37 % 101)
  Summary {
    lowest: elevation,
    highest: elevation,
    minutes: 1 << index,  // So a total tells exactly which cells went into it.
    has_uncertain: index % 11 == 3,
    has_unusable: index % 13 == 5,
  }
}

fn plain_square(width: Int, left: Int, top: Int, side: Int) -> Summary {
  cells =
    List.filled_by(side * side, i => numbered_cell((top + i / side) * width + left + i % side))
  Summary {
    lowest: cells.map(cell => cell.lowest).min() else panic("a square has cells"),
    highest: cells.map(cell => cell.highest).max() else panic("a square has cells"),
    minutes: cells.sum(cell => cell.minutes),
    has_uncertain: cells.any(cell => cell.has_uncertain),
    has_unusable: cells.any(cell => cell.has_unusable),
  }
}

test "every square is visited once, with the summary of just its cells" {
  (width, height, side) = (each(1..=10), each(1..=6), each(1..=7))
  var corners = Set<(Int, Int)>(), visits = 0
  each_square(
    width,
    height,
    side,
    index => numbered_cell(index),
    (x, y, square) => {
      expect 0 <= x <= width - side and 0 <= y <= height - side
      expect square == plain_square(width, x, y, side)
      corners.add((x, y))
      visits += 1
    },
  )

  expect visits == corners.size
  expect visits == max(width - side + 1, 0) * max(height - side + 1, 0)
}
