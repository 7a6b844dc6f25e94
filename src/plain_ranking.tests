// A slow, plain version of the three rankings, which their tests compare them with.

import ./lands { Land }
import ./patches { Patch, Request }
import ./sure_patches { SurePatch }
import ./terrain { missing }

pub fn cells_of(land: Land, x: Int, y: Int, side: Int) -> List<Int> {
  List.filled_by(side * side, i => (y + i / side) * land.width + x + i % side)
}

// Returns a square's figures, or none if it isn't level or has a cell that can't be used.
pub fn plain_site(land: Land, x: Int, y: Int, request: Request) -> SurePatch? {
  cells = cells_of(land, x, y, request.side)
  if cells.any(c => land.excluded[c] != 0 or land.elevations[c] == missing) { return none }

  heights = cells.map(c => Int(land.elevations[c])).sorted()
  relief = u32(heights[heights.size - 1] - heights[0])
  if relief > request.max_relief { return none }

  total_minutes = cells.sum(c => Int(land.day.minutes[c]))
  is_uncertain = cells.any(c => land.day.uncertain[c] != 0)
  patch = Patch { x, y, total_minutes, relief, is_uncertain }
  SurePatch { patch, sure_minutes: cells.sum(c => Int(land.day.sure[c])) }
}

fn best_first(sites: [SurePatch]) -> List<SurePatch> {
  sites.sorted_by((SurePatch { patch, sure_minutes }) => {
    (-sure_minutes, -patch.total_minutes, Int(patch.is_uncertain), patch.relief, patch.y, patch.x)
  })
}

// The plain version looks at every cell of every square, each time that it wants another patch.
pub fn plainly_ranked(
  land: Land,
  request: Request,
  least: Int,
  kept: [SurePatch] = [],
) -> List<SurePatch> {
  side = request.side
  var chosen = copy kept
  while chosen.size < request.count {
    used = Set.of(chosen.flat_map(site => cells_of(land, site.patch.x, site.patch.y, side)))
    var options = List<SurePatch>()
    for y in 0..=land.elevations.size / land.width - side {
      for x in 0..=land.width - side {
        if cells_of(land, x, y, side).any(c => used.has(c) or land.day.sure[c] < least) { continue }
        site = plain_site(land, x, y, request) else continue
        if site.patch.total_minutes > 0 { options.push(site) }
      }
    }

    chosen.push(best_first(options).first() else break)
  }

  best_first(chosen)
}
