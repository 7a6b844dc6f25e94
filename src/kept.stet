// Checks the sites that are in use, and lays them out for a ranking to keep.

import ./area { Area }
import ./layout { Layout }
import ./patches { Request, is_level_ground, would_do_but_for_sun }
import ./problem { Problem }
import ./strips { square_at }
import ./sure_patches { SurePatch, has_sure_total }
import ./sure_survey { SureSurvey }
import ./survey { Survey }

// A site that the crew already has. Its side is the one that the request gives.
pub data SiteInUse {
  // The column and the row of its northwest cell.
  x: Int,
  y: Int,
}

pub spec fn is_at(site: SurePatch, used: SiteInUse) -> Bool {
  site.patch.x == used.x and site.patch.y == used.y
}

pub spec fn is_in_use(site: SurePatch, in_use: [SiteInUse]) -> Bool {
  any used in in_use { is_at(site, used) }
}

// It's what `is_sure_site` asks for, but needs neither any sun nor the least.
pub spec fn would_do_if_kept(site: SurePatch, sure: SureSurvey, request: Request) -> Bool {
  opaque
  would_do_but_for_sun(site.patch, sure.survey, request)
    and has_sure_total(site, sure, request.side)
}

spec fn SiteInUse.area(self, side: Int) -> Area { Area(@x, @y, side, side) }

// Each is on level ground, and no two overlap.
pub spec fn can_all_be_kept(in_use: [SiteInUse], survey: Survey, request: Request) -> Bool {
  every j, used in in_use {
    area = used.area(request.side)
    is_level_ground(area, survey, request)
      and every i in 0..j { not in_use[i].area(request.side).overlaps(area) }
  }
}

// Returns the sites in use, with their figures from these grids.
pub fn lay_out(in_use: [SiteInUse], sure: SureSurvey, request: Request) -> Layout<SurePatch>
    fails Problem {
  proved require sure.is_valid(), request.side >= 1
  claim succeeds == can_all_be_kept(in_use, sure.survey, request)
  claim if succeeds {
    result.is_for(sure.survey.terrain, request.side) and result.sites.size == in_use.size
  }

  claim if succeeds {
    every i, site in result.sites {
      is_at(site, in_use[i]) and would_do_if_kept(site, sure, request)
    }
  }

  var layout = Layout<SurePatch>.new(sure.survey.terrain, request.side)
  for index, SiteInUse { x, y } in in_use {
    if not layout.contains(x, y) { fail :site_off_map(index) }
  }

  // This stops at the first overlap, so it reads each of the map's cells for two sites at most.
  for index, used in in_use {
    invariant layout.sites.size == index
    invariant every i, site in layout.sites {
      is_at(site, in_use[i])
        and would_do_if_kept(site, sure, request)
        and is_level_ground(in_use[i].area(request.side), sure.survey, request)
    }

    site = measured(used, index, sure, request)
    if not layout.place(site) { fail :site_overlaps(index) }
  }

  layout
}

// Works out a site's figures. The index is for its refusal.
fn measured(used: SiteInUse, index: Int, sure: SureSurvey, request: Request) -> SurePatch
    fails Problem {
  proved require sure.is_valid(), request.side >= 1
  proved require 0 <= used.x <= sure.survey.terrain.width - request.side,
    0 <= used.y <= sure.survey.terrain.height - request.side
  claim succeeds == is_level_ground(used.area(request.side), sure.survey, request)
  claim if succeeds {
    is_at(result, used) and would_do_if_kept(result, sure, request)
  }

  square = square_at(sure, used.x, used.y, request.side)
  patch = patches.patch_at(used.x, used.y, square.ground)
  prove sure.survey.has_relief(used.area(request.side), patch.relief)
  if square.ground.has_unusable { fail :site_unusable(index) }
  if patch.relief > request.max_relief { fail :site_not_level(index) }

  SurePatch { patch, sure_minutes: square.sure_minutes }
}
