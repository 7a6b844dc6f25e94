// Keeps the sites that are in use, and fills the other places in a ranking around them.

import ./patches { Request }
import ./problem { Problem }
import ./sure_patches { SurePatch }
import ./survey { Survey }
import ./terrain { Side, Terrain }

// A site that the crew already has. Its side is the one that the request gives.
pub data SiteInUse {
  // The column and the row of its northwest cell.
  x: Int,
  y: Int,
}

// The sites in use, with their figures, and the cells that they cover.
pub type Kept { sites: List<SurePatch>, taken: List<Bool>, width: Side, height: Side, side: Int }

pub fn Kept.new(survey: Survey, request: Request, sure: [u16], in_use: [SiteInUse]) -> Kept
    fails Problem {
  proved require survey.is_valid(), request.side >= 1, sure.size == survey.minutes.size

  Terrain { width, height, .. } = survey.terrain
  side = request.side
  for index, SiteInUse { x, y } in in_use {
    if not (0 <= x <= width - side and 0 <= y <= height - side) { fail :site_off_map(index) }
  }

  // This stops at the first overlap, so it reads each of the map's cells for two sites at most.
  var sites = List<SurePatch>(), taken = List.filled(width * height, false)
  for index, SiteInUse { x, y } in in_use {
    square = survey.square_at(x, y, side)
    patch = patches.patch_at(x, y, square)
    if square.has_unusable { fail :site_unusable(index) }
    if patch.relief > request.max_relief { fail :site_not_level(index) }
    if not patches.is_free(taken, width, patch, side) { fail :site_overlaps(index) }

    patches.occupy(edit taken, width, patch, side)
    sure_square = Survey { ..survey, minutes: sure }.square_at(x, y, side)
    sites.push(SurePatch { patch, sure_minutes: sure_square.minutes })
  }

  Kept { sites, taken, width, height, side }
}

// Returns the sites in use and the best candidates that leave them clear, best first.
pub fn Kept.with_best_of(self, take candidates: List<SurePatch>, count: Int) -> List<SurePatch> {
  candidates.retain(site => patches.is_free(@taken, @width, site.patch, @side))
  var list = patches.choose(candidates, @width, @height, @side, count - @sites.size)
  list.extend(@sites)
  list.sort_with(patches.is_better)
  list
}
