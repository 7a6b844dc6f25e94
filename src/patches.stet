// Ranks level, sunny patches of ground.

import ./squares { Summary }
import ./survey { Strips, Survey }
import ./terrain { Terrain }

// Which patches are wanted.
pub data Request {
  // A patch is a square with this many cells on a side. It's at least 2, since one cell's elevation
  // doesn't show whether the ground is level.
  side: Int,
  // How far a patch's highest cell may be above its lowest, in millimeters.
  max_relief: Int,
  // The most patches to suggest.
  count: Int,
}

pub data Patch {
  // The column and the row of its northwest cell.
  x: Int,
  y: Int,
  // The sunlit minutes of all its cells, added up.
  total_minutes: Int,
  // How far its highest cell is above its lowest, in millimeters.
  relief: u32,
  // One of its cells is uncertain, so it may get less sun than this says.
  is_uncertain: Bool,
}

pub spec fn is_on_map(patch: Patch, side: Int, width: Int, height: Int) -> Bool {
  0 <= patch.x <= width - side and 0 <= patch.y <= height - side
}

// What's outside the grid counts as marked.
spec fn mark_at(mask: [u8], width: Int, x: Int, y: Int) -> u8 { mask.get(y * width + x) else 1 }

pub spec fn avoids(patch: Patch, side: Int, width: Int, mask: [u8]) -> Bool {
  every y in patch.y..patch.y + side {
    every x in patch.x..patch.x + side { mark_at(mask, width, x, y) == 0 }
  }
}

spec fn is_covered(patch: Patch, side: Int, width: Int, mask: [u8]) -> Bool {
  every y in patch.y..patch.y + side {
    every x in patch.x..patch.x + side { mark_at(mask, width, x, y) != 0 }
  }
}

// Every cell that's marked in `before` is marked in `after`.
spec fn keeps_marks(before: [u8], after: [u8]) -> Bool {
  after.size == before.size and every i in 0..before.size { before[i] == 0 or after[i] != 0 }
}

pub spec fn are_apart(patches: [Patch], side: Int) -> Bool {
  every i, a in patches {
    every j, b in patches {
      i == j or (a.x - b.x).abs() >= side or (a.y - b.y).abs() >= side
    }
  }
}

// It would do by itself. It's level, gets some sun and has no missing or excluded cell, and its
// relief, total and mark are those of its cells.
pub spec fn is_site(patch: Patch, survey: Survey, request: Request) -> Bool {
  opaque
  area = survey.area(patch.x, patch.y, request.side, request.side)
  is_on_map(patch, request.side, survey.terrain.width, survey.terrain.height)
    and not area.has_unusable()
    and (any lowest: i32 { area.spans(lowest, Int(lowest) + patch.relief) })
    and patch.relief <= request.max_relief
    and patch.total_minutes == area.minutes()
    and patch.total_minutes > 0
    and patch.is_uncertain == area.has_uncertain()
}

// Returns every square that would do by itself.
pub fn candidates(survey: Survey, request: Request) -> List<Patch> {
  claim every patch: Patch { result.has(patch) == is_site(patch, survey, request) }

  Terrain { width, height, .. } = survey.terrain
  if request.side > min(width, height) { return [] }

  strips = Strips.new(survey, request.side)
  var found = List<Patch>()
  for x in 0..width - request.side + 1 {
    invariant every patch: Patch {
      found.has(patch) == (is_site(patch, survey, request) and patch.x < x)
    }

    for y, square in strips.squares_at(x) {
      invariant every patch: Patch {
        found.has(patch) == (is_site(patch, survey, request) and (patch.x, patch.y) < (x, y))
      }

      if site_at(x, y, square, proof_only(survey), request) is some(patch) { found.push(patch) }
    }
  }

  found
}

fn site_at(x: Int, y: Int, square: Summary, survey: ProofOnly<Survey>, request: Request) -> Patch? {
  proved require 0 <= x <= survey.terrain.width - request.side,
    0 <= y <= survey.terrain.height - request.side
  proved require survey.area(x, y, request.side, request.side).has_summary(square)
  claim every patch: Patch {
    (result == patch) == (is_site(patch, survey, request) and patch.x == x and patch.y == y)
  }

  relief = u32(Int(square.highest) - square.lowest)
  if square.has_unusable or relief > request.max_relief or square.minutes <= 0 { return none }
  Patch { x, y, total_minutes: square.minutes, relief, is_uncertain: square.has_uncertain }
}

fn is_better(a: Patch, b: Patch) -> Bool {
  (b.total_minutes, a.is_uncertain, a.relief, a.y, a.x)
    < (a.total_minutes, b.is_uncertain, b.relief, b.y, b.x)
}

// Takes the best candidates whose ground is free. Excluded ground starts out as taken, so the
// promises about it don't depend on how the candidates were found.
pub fn choose(take candidates: List<Patch>, survey: Survey, request: Request) -> List<Patch> {
  proved require request.side >= 1, request.count >= 0
  claim result.size <= request.count and are_apart(result, request.side)
  claim every patch in result {
    (old candidates).has(patch)
      and avoids(patch, request.side, survey.terrain.width, survey.excluded)
  }

  (side, width) = (request.side, survey.terrain.width)
  var queue = Heap.of(candidates, is_better)
  var taken = copy survey.excluded
  var chosen = List<Patch>()
  while chosen.size < request.count {
    invariant keeps_marks(survey.excluded, taken) and are_apart(chosen, side)
    invariant every each in queue.items() { (old candidates).has(each) }

    // The chosen patches' ground is taken, which keeps later ones off it.
    invariant every each in chosen {
      (old candidates).has(each)
        and avoids(each, side, width, survey.excluded)
        and is_covered(each, side, width, taken)
    }

    patch = queue.pop(is_better) else break
    if is_free(taken, width, patch, side) {
      prove every other in chosen {
        (patch.x - other.x).abs() >= side or (patch.y - other.y).abs() >= side
      } by {
        free_ground_is_apart(patch, other, side, width, taken)
      }

      occupy(edit taken, width, patch, side)
      chosen.push(patch)
    }
  }

  chosen
}

// If two squares overlapped, some cell would be both free and taken.
proof fn free_ground_is_apart(a: Patch, b: Patch, side: Int, width: Int, taken: [u8]) {
  require avoids(a, side, width, taken), is_covered(b, side, width, taken)
  claim (a.x - b.x).abs() >= side or (a.y - b.y).abs() >= side
}

fn is_free(taken: [u8], width: Int, patch: Patch, side: Int) -> Bool {
  claim if result { avoids(patch, side, width, taken) }

  // Squares of one size can't overlap without covering a corner, so this makes refusals quick.
  for y in [patch.y, patch.y + side - 1] {
    for x in [patch.x, patch.x + side - 1] {
      if taken[y * width + x] != 0 { return false }
    }
  }

  for y in patch.y..patch.y + side {
    for x in patch.x..patch.x + side {
      if taken[y * width + x] != 0 { return false }
    }
  }

  true
}

fn occupy(edit taken: [u8], width: Int, patch: Patch, side: Int) {
  claim keeps_marks(old taken, taken) and is_covered(patch, side, width, taken)

  for y in patch.y..patch.y + side {
    for x in patch.x..patch.x + side { taken[y * width + x] = 1 }
  }
}
