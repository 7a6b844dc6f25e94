// Checks the sites that are in use, and lays them out for a ranking to keep.

import ./area { Area }
import ./layout { Layout }
import ./patches { Request }
import ./problem { Problem }
import ./strips { square_at }
import ./sure_patches { SurePatch }
import ./survey { Survey }

// A site that the crew already has. Its side is the one that the request gives.
pub data SiteInUse {
  // The column and the row of its northwest cell.
  x: Int,
  y: Int,
}

pub spec fn is_at(site: SurePatch, used: SiteInUse) -> Bool {
  site.patch.x == used.x and site.patch.y == used.y
}

pub spec fn is_in_use(site: SurePatch, in_use: [SiteInUse]) -> Bool {
  any used in in_use { is_at(site, used) }
}

// It's level and has no missing or excluded cell, and all its figures are those of its cells.
pub spec fn would_do_but_for_sun(
  site: SurePatch,
  survey: Survey,
  request: Request,
  sure: [u16],
) -> Bool {
  opaque
  area = Area(site.patch.x, site.patch.y, request.side, request.side)
  patches.is_level_ground(site.patch, survey, request)
    and site.sure_minutes == area.total(sure, survey.terrain.width)
}

// It's on the map, has no missing or excluded cell, and is level.
spec fn can_be_kept(used: SiteInUse, survey: Survey, request: Request) -> Bool {
  opaque
  area = Area(used.x, used.y, request.side, request.side)
  0 <= used.x <= survey.terrain.width - request.side
    and 0 <= used.y <= survey.terrain.height - request.side
    and not survey.has_unusable(area)
    and any lowest: i32 {
      any highest: i32 {
        survey.spans(area, lowest, highest) and Int(highest) - lowest <= request.max_relief
      }
    }
}

// Each can be kept by itself, and no two overlap.
pub spec fn can_all_be_kept(in_use: [SiteInUse], survey: Survey, request: Request) -> Bool {
  every j, b in in_use {
    can_be_kept(b, survey, request) and every i in 0..j {
      (in_use[i].x - b.x).abs() >= request.side or (in_use[i].y - b.y).abs() >= request.side
    }
  }
}

// Returns the sites in use, with their figures from these grids.
pub fn lay_out(
  in_use: [SiteInUse],
  survey: Survey,
  request: Request,
  sure: [u16],
) -> Layout<SurePatch> fails Problem {
  proved require survey.is_valid(), request.side >= 1, sure.size == survey.minutes.size
  claim succeeds == can_all_be_kept(in_use, survey, request)
  claim if succeeds {
    result.is_for(survey.terrain, request.side) and result.sites.size == in_use.size
  }

  claim if succeeds {
    every i, site in result.sites {
      is_at(site, in_use[i]) and would_do_but_for_sun(site, survey, request, sure)
    }
  }

  var layout = Layout<SurePatch>.new(survey.terrain, request.side)
  for index, SiteInUse { x, y } in in_use {
    if not layout.contains(x, y) { fail :site_off_map(index) }
  }

  // This stops at the first overlap, so it reads each of the map's cells for two sites at most.
  for index, used in in_use {
    invariant layout.sites.size == index
    invariant every i, site in layout.sites {
      is_at(site, in_use[i])
        and would_do_but_for_sun(site, survey, request, sure)
        and can_be_kept(in_use[i], survey, request)
    }

    site = measured(used, index, survey, request, sure)
    if not layout.place(site) { fail :site_overlaps(index) }
  }

  layout
}

// Works out a site's figures. The index is for its refusal.
fn measured(used: SiteInUse, index: Int, survey: Survey, request: Request, sure: [u16]) -> SurePatch
    fails Problem {
  proved require survey.is_valid(), request.side >= 1, sure.size == survey.minutes.size
  proved require 0 <= used.x <= survey.terrain.width - request.side,
    0 <= used.y <= survey.terrain.height - request.side
  claim succeeds == can_be_kept(used, survey, request)
  claim if succeeds {
    is_at(result, used) and would_do_but_for_sun(result, survey, request, sure)
  }

  square = square_at(survey, used.x, used.y, request.side)
  patch = patches.patch_at(used.x, used.y, square)
  if square.has_unusable { fail :site_unusable(index) }
  if patch.relief > request.max_relief { fail :site_not_level(index) }

  sure_square = square_at(Survey { ..survey, minutes: sure }, used.x, used.y, request.side)
  SurePatch { patch, sure_minutes: sure_square.minutes }
}
