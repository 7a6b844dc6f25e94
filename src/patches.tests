import random
import /sunhours { rank_patches }
import ./samples { Sample, terrain_of }
import ./terrain { missing }

// A map that owns its grids, so that a test can change them.
data Field {
  width: Int,
  elevations: List<i32>,
  minutes: List<u16>,
  uncertain: List<u8>,
  excluded: List<u8>,
}

// Makes level ground, two cells high, with the given sun in each column.
fn strip(columns: [u16]) -> Field {
  cells = 2 * columns.size
  Field {
    width: columns.size,
    elevations: List.filled(cells, i32(0)),
    minutes: columns + columns,
    uncertain: List.filled(cells, u8(0)),
    excluded: List.filled(cells, u8(0)),
  }
}

const usual = Request { side: 2, max_relief: 100, count: 9 }

fn Field.ranked(self, request: Request = usual) -> List<Patch> {
  terrain = terrain_of(@width, @elevations)
  rank_patches(
    Survey { terrain, minutes: @minutes, uncertain: @uncertain, excluded: @excluded },
    request,
  )
}

fn Field.ranked_columns(self, request: Request = usual) -> List<Int> {
  @ranked(request).map(patch => patch.x)
}

test "the sunniest patch comes first, and its runners-up can't overlap it" {
  field = strip([1, 2, 8, 9, 7, 3])
  expect field.ranked_columns() == [2, 4, 0]
  expect field.ranked(Request { ..usual, count: 1 })
    == [Patch { x: 2, y: 0, total_minutes: 34, relief: 0, is_uncertain: false }]
}

test "one excluded or missing cell rules a patch out" {
  var excluded = strip([1, 9, 9, 2]), holed = strip([1, 9, 9, 2])
  excluded.excluded[5] = each(1, 255)
  holed.elevations[5] = missing
  expect excluded.ranked_columns() == [2]
  expect holed.ranked_columns(Request { ..usual, max_relief: Int.max_value() }) == [2]
}

test "a patch may have just the relief that's allowed" {
  var field = strip([9, 9])
  field.elevations[3] = -100
  expect field.ranked().map(patch => patch.relief) == [100]
  field.elevations[0] = 1
  expect field.ranked() == []
}

test "a tie goes to the certain patch, then the flattest, then the first" {
  var field = strip([5, 5, 0, 5, 5, 0, 5, 5, 0, 5, 5])
  field.uncertain[0] = 1
  field.elevations[3] = 50
  expect field.ranked_columns() == [6, 9, 3, 0]
  expect field.ranked()[3].is_uncertain
}

test "there may be nothing to suggest" {
  expect strip([0, 0, 0]).ranked() == []
  expect strip([9, 9, 9]).ranked(Request { ..usual, side: each(3, Int.max_value()) }) == []
  expect strip([9, 9, 9]).ranked(Request { ..usual, count: 0 }) == []
}

test "a bad request or a grid of the wrong size is refused" {
  field = strip([9, 9])
  expect field.ranked(Request { ..usual, side: each(1, 0, -1) }) fails :bad_request
  expect field.ranked(Request { ..usual, max_relief: -1 }) fails :bad_request
  expect field.ranked(Request { ..usual, count: -1 }) fails :bad_request
  expect Field { ..field, width: 3 }.ranked() fails :wrong_grid_size
  expect Field { ..field, minutes: [] }.ranked() fails :wrong_grid_size
  expect Field { ..field, uncertain: [] }.ranked() fails :wrong_grid_size
  expect Field { ..field, excluded: [] }.ranked() fails :wrong_grid_size
}

// The plain version looks at every cell of every square, each time that it wants another patch.
fn Field.plainly_ranked(self, request: Request) -> List<Patch> {
  side = request.side
  var chosen = List<Patch>(), used = Set<Int>()
  while chosen.size < request.count {
    var options = List<(Patch, List<Int>)>()
    for y in 0..=@elevations.size / @width - side {
      for x in 0..=@width - side {
        cells = List.filled_by(side * side, i => (y + i / side) * @width + x + i % side)
        if cells.any(c => used.has(c) or @excluded[c] != 0 or @elevations[c] == missing) {
          continue
        }

        heights = cells.map(c => Int(@elevations[c])).sorted()
        relief = u32(heights[heights.size - 1] - heights[0])
        total_minutes = cells.sum(c => Int(@minutes[c]))
        is_uncertain = cells.any(c => @uncertain[c] != 0)
        if relief <= request.max_relief and total_minutes > 0 {
          options.push((Patch { x, y, total_minutes, relief, is_uncertain }, cells))
        }
      }
    }

    options.sort_by(((patch, _)) => (-patch.total_minutes, Int(patch.is_uncertain), patch.relief))
    (best, cells) = options.first() else break
    chosen.push(best)
    used.extend(cells)
  }

  chosen
}

test "the ranking is what searching every square gives" (sample: Sample) {
  var rng = random.new(u64(sample.seed) + 1)
  cells = sample.width * sample.height
  field = Field {
    width: sample.width,
    elevations: sample.elevations(),
    minutes: List.filled_by(cells, _ => u16(rng.below(2) * 65_535)),
    uncertain: List.filled_by(cells, _ => u8(rng.below(10) / 9)),
    excluded: List.filled_by(cells, _ => u8(rng.below(20) / 19)),
  }

  for side in 2..=4 {
    for max_relief in [500, 3000, Int.max_value()] {
      request = Request { side, max_relief, count: 1 + rng.below(30) }
      expect field.ranked(request) == field.plainly_ranked(request)
    }
  }
}
