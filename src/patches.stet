// Ranks level, sunny patches of ground.

import ./squares { Summary }
import ./terrain { Terrain, missing }

// All that's known about a map. Each grid has one item for each of the terrain's cells.
pub data Survey {
  terrain: Terrain,
  // These two are what `fill_sunlight` wrote.
  minutes: [u16],
  uncertain: [u8],
  // Anything but 0 excludes a cell.
  excluded: [u8],
}

// Which patches are wanted.
pub data Request {
  // A patch is a square with this many cells on a side. It's at least 2, since one cell's elevation
  // doesn't show whether the ground is level.
  side: Int,
  // How far a patch's highest cell may be above its lowest, in millimeters.
  max_relief: Int,
  // The most patches to suggest.
  count: Int,
}

pub data Patch {
  // The column and the row of its northwest cell.
  x: Int,
  y: Int,
  // The sunlit minutes of all its cells, added up.
  total_minutes: Int,
  // How far its highest cell is above its lowest, in millimeters.
  relief: u32,
  // One of its cells is uncertain, so it may get less sun than this says.
  is_uncertain: Bool,
}

pub spec fn is_on_map(patch: Patch, side: Int, width: Int, height: Int) -> Bool {
  0 <= patch.x <= width - side and 0 <= patch.y <= height - side
}

// What's outside the grid counts as marked.
spec fn mark_at(mask: [u8], width: Int, x: Int, y: Int) -> u8 { mask.get(y * width + x) else 1 }

pub spec fn avoids(patch: Patch, side: Int, width: Int, mask: [u8]) -> Bool {
  every y in patch.y..patch.y + side {
    every x in patch.x..patch.x + side { mark_at(mask, width, x, y) == 0 }
  }
}

spec fn is_covered(patch: Patch, side: Int, width: Int, mask: [u8]) -> Bool {
  every y in patch.y..patch.y + side {
    every x in patch.x..patch.x + side { mark_at(mask, width, x, y) != 0 }
  }
}

// Every cell that's marked in `before` is marked in `after`.
spec fn keeps_marks(before: [u8], after: [u8]) -> Bool {
  after.size == before.size and every i in 0..before.size { before[i] == 0 or after[i] != 0 }
}

pub spec fn are_apart(patches: [Patch], side: Int) -> Bool {
  every i, a in patches {
    every j, b in patches {
      i == j or (a.x - b.x).abs() >= side or (a.y - b.y).abs() >= side
    }
  }
}

fn Survey.summary_of(self, cell: Int) -> Summary {
  elevation = @terrain.elevations[cell]
  Summary {
    lowest: elevation,
    highest: elevation,
    minutes: @minutes[cell],
    has_uncertain: @uncertain[cell] != 0,
    has_unusable: elevation == missing or @excluded[cell] != 0,
  }
}

// Returns every square that would do by itself.
pub fn candidates(survey: Survey, request: Request) -> List<Patch> {
  claim every patch in result {
    is_on_map(patch, request.side, survey.terrain.width, survey.terrain.height)
  }

  Terrain { width, height, .. } = survey.terrain
  var found = List<Patch>()
  squares.each_square(
    width,
    height,
    request.side,
    cell => survey.summary_of(cell),
    (x, y, square) => {
      invariant every patch in found { is_on_map(patch, request.side, width, height) }

      relief = u32(Int(square.highest) - square.lowest)
      if not square.has_unusable and relief <= request.max_relief and square.minutes > 0 {
        found.push(Patch {
          x,
          y,
          total_minutes: square.minutes,
          relief,
          is_uncertain: square.has_uncertain,
        })
      }
    },
  )

  found
}

fn is_better(a: Patch, b: Patch) -> Bool {
  (b.total_minutes, a.is_uncertain, a.relief, a.y, a.x)
    < (a.total_minutes, b.is_uncertain, b.relief, b.y, b.x)
}

// Takes the best candidates whose ground is free. Excluded ground starts out as taken, so the
// promises about it don't depend on how the candidates were found.
pub fn choose(take candidates: List<Patch>, survey: Survey, request: Request) -> List<Patch> {
  proved require request.side >= 1, request.count >= 0
  claim result.size <= request.count and are_apart(result, request.side)
  claim every patch in result {
    (old candidates).has(patch)
      and avoids(patch, request.side, survey.terrain.width, survey.excluded)
  }

  (side, width) = (request.side, survey.terrain.width)
  var queue = Heap.of(candidates, is_better)
  var taken = copy survey.excluded
  var chosen = List<Patch>()
  while chosen.size < request.count {
    invariant keeps_marks(survey.excluded, taken) and are_apart(chosen, side)
    invariant every each in queue.items() { (old candidates).has(each) }

    // The chosen patches' ground is taken, which keeps later ones off it.
    invariant every each in chosen {
      (old candidates).has(each)
        and avoids(each, side, width, survey.excluded)
        and is_covered(each, side, width, taken)
    }

    patch = queue.pop(is_better) else break
    if is_free(taken, width, patch, side) {
      prove every other in chosen {
        (patch.x - other.x).abs() >= side or (patch.y - other.y).abs() >= side
      } by {
        free_ground_is_apart(patch, other, side, width, taken)
      }

      occupy(edit taken, width, patch, side)
      chosen.push(patch)
    }
  }

  chosen
}

// If two squares overlapped, some cell would be both free and taken.
proof fn free_ground_is_apart(a: Patch, b: Patch, side: Int, width: Int, taken: [u8]) {
  require avoids(a, side, width, taken), is_covered(b, side, width, taken)
  claim (a.x - b.x).abs() >= side or (a.y - b.y).abs() >= side
}

fn is_free(taken: [u8], width: Int, patch: Patch, side: Int) -> Bool {
  claim if result { avoids(patch, side, width, taken) }

  // Squares of one size can't overlap without covering a corner, so this makes refusals quick.
  for y in [patch.y, patch.y + side - 1] {
    for x in [patch.x, patch.x + side - 1] {
      if taken[y * width + x] != 0 { return false }
    }
  }

  for y in patch.y..patch.y + side {
    for x in patch.x..patch.x + side {
      if taken[y * width + x] != 0 { return false }
    }
  }

  true
}

fn occupy(edit taken: [u8], width: Int, patch: Patch, side: Int) {
  claim keeps_marks(old taken, taken) and is_covered(patch, side, width, taken)

  for y in patch.y..patch.y + side {
    for x in patch.x..patch.x + side { taken[y * width + x] = 1 }
  }
}
