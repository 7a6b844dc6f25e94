import ./lands { level_land }
import ./survey { Summary, Survey }

fn numbered_cell(index: Int) -> Summary {
  elevation = i32(index * 37 % 101)
  Summary {
    lowest: elevation,
    highest: elevation,
    minutes: 1 << index,  // So a total tells exactly which cells went into it.
    has_uncertain: index % 11 == 3,
    has_unusable: index % 13 == 5,
  }
}

fn plain_square(width: Int, left: Int, top: Int, side: Int) -> Summary {
  cells =
    List.filled_by(side * side, i => numbered_cell((top + i / side) * width + left + i % side))
  Summary {
    lowest: cells.map(cell => cell.lowest).min() else panic("a square has cells"),
    highest: cells.map(cell => cell.highest).max() else panic("a square has cells"),
    minutes: cells.sum(cell => cell.minutes),
    has_uncertain: cells.any(cell => cell.has_uncertain),
    has_unusable: cells.any(cell => cell.has_unusable),
  }
}

// No survey could hold these cells' minutes, but only proofs read the one that's passed.
fn runs_of(items: [Summary], length: Int) -> List<Summary> {
  land = level_land(1, 1)
  runs<Survey>(copy items, length, proof_only(land.survey()), proof_only(:row(0)))
}

test "runs of runs give every square once, with the summary of just its cells" {
  (width, height) = (each(1..=10), each(1..=6))
  for side in 1..=min(width, height) {
    rows = List.filled_by(
      height,
      y => runs_of(List.filled_by(width, x => numbered_cell(y * width + x)), side),
    )
    expect rows.all(row => row.size == width - side + 1)
    for x in 0..=width - side {
      expect runs_of(rows.map(row => row[x]), side)
        == List.filled_by(height - side + 1, y => plain_square(width, x, y, side))
    }
  }
}
