// Keeps the sites that are in use, and fills the other places in a ranking around them.

import ./patches { Request, are_apart, are_ranked, is_ground_of, is_on_map, overlap }
import ./problem { Problem }
import ./sure_patches { SurePatch }
import ./survey { Survey }
import ./terrain { Side, Terrain }

// A site that the crew already has. Its side is the one that the request gives.
pub data SiteInUse {
  // The column and the row of its northwest cell.
  x: Int,
  y: Int,
}

pub spec fn is_at(site: SurePatch, used: SiteInUse) -> Bool {
  site.patch.x == used.x and site.patch.y == used.y
}

pub spec fn is_in_use(site: SurePatch, in_use: [SiteInUse]) -> Bool {
  any used in in_use { is_at(site, used) }
}

// It's level and has no missing or excluded cell, and all its figures are those of its cells.
pub spec fn would_do_but_for_sun(
  site: SurePatch,
  survey: Survey,
  request: Request,
  sure: [u16],
) -> Bool {
  opaque
  area =
    Survey { ..survey, minutes: sure }.area(site.patch.x, site.patch.y, request.side, request.side)
  patches.is_level_ground(site.patch, survey, request) and site.sure_minutes == area.minutes()
}

// It's on the map, has no missing or excluded cell, and is level.
spec fn can_be_kept(used: SiteInUse, survey: Survey, request: Request) -> Bool {
  opaque
  area = survey.area(used.x, used.y, request.side, request.side)
  0 <= used.x <= survey.terrain.width - request.side
    and 0 <= used.y <= survey.terrain.height - request.side
    and not area.has_unusable()
    and any lowest: i32 {
      any highest: i32 {
        area.spans(lowest, highest) and Int(highest) - lowest <= request.max_relief
      }
    }
}

// Each can be kept by itself, and no two overlap.
pub spec fn can_all_be_kept(in_use: [SiteInUse], survey: Survey, request: Request) -> Bool {
  every j, b in in_use {
    can_be_kept(b, survey, request) and every i in 0..j {
      (in_use[i].x - b.x).abs() >= request.side or (in_use[i].y - b.y).abs() >= request.side
    }
  }
}

// It's in the list, or it gives way to a patch that has some of its ground, or to a whole full
// list. It only gives way to a patch that's better or is in use.
pub spec fn has_its_due(
  site: SurePatch,
  list: [SurePatch],
  in_use: [SiteInUse],
  side: Int,
  count: Int,
) -> Bool {
  patches.is_accounted_for(site, list, side)
    or (any other in list {
      is_in_use(other, in_use) and overlap(other.patch, site.patch, side)
    })
    or (list.size == count
      and every other in list { is_in_use(other, in_use) or other.ranks_above(site) })
}

// The sites in use, with their figures, and the cells that they cover.
pub type Kept {
  pub readonly sites: List<SurePatch>,
  pub readonly width: Side,
  pub readonly height: Side,
  pub readonly side: Int,
  taken: List<Bool>,
}
  claim @side >= 1 and are_apart(@sites, @side)
  claim @taken.size == @width * @height and is_ground_of(@taken, @sites, @side, @width)

pub fn Kept.new(survey: Survey, request: Request, sure: [u16], in_use: [SiteInUse]) -> Kept
    fails Problem {
  proved require survey.is_valid(), request.side >= 1, sure.size == survey.minutes.size
  claim succeeds == can_all_be_kept(in_use, survey, request)
  claim if succeeds {
    result.width == survey.terrain.width
      and result.height == survey.terrain.height
      and result.side == request.side
      and result.sites.size == in_use.size
  }

  claim if succeeds {
    every i, site in result.sites {
      is_at(site, in_use[i]) and would_do_but_for_sun(site, survey, request, sure)
    }
  }

  Terrain { width, height, .. } = survey.terrain
  side = request.side
  for index, SiteInUse { x, y } in in_use {
    if not lies_within(x, y, side, width, height) { fail :site_off_map(index) }
  }

  // This stops at the first overlap, so it reads each of the map's cells for two sites at most.
  var sites = List<SurePatch>(), taken = List.filled(width * height, false)
  for index, used in in_use {
    invariant sites.size == index and are_apart(sites, side)
    invariant every i, site in sites {
      is_at(site, in_use[i])
        and would_do_but_for_sun(site, survey, request, sure)
        and can_be_kept(in_use[i], survey, request)
    }

    site = site_at(used, index, survey, request, sure)
    proof patches.corners_show_overlap(taken, sites, site.patch, side, width, height)
    if not patches.is_free(taken, width, site.patch, side) { fail :site_overlaps(index) }

    patches.occupy(edit taken, width, site.patch, side)
    sites.push(site)
  }

  Kept { sites, width, height, side, taken }
}

fn lies_within(x: Int, y: Int, side: Int, width: Side, height: Side) -> Bool {
  proved require side >= 1

  0 <= x <= width - side and 0 <= y <= height - side
}

// Works out a site's figures. The index is for its refusal.
fn site_at(used: SiteInUse, index: Int, survey: Survey, request: Request, sure: [u16]) -> SurePatch
    fails Problem {
  proved require survey.is_valid(), request.side >= 1, sure.size == survey.minutes.size
  proved require 0 <= used.x <= survey.terrain.width - request.side,
    0 <= used.y <= survey.terrain.height - request.side
  claim succeeds == can_be_kept(used, survey, request)
  claim if succeeds {
    is_at(result, used) and would_do_but_for_sun(result, survey, request, sure)
  }

  square = survey.square_at(used.x, used.y, request.side)
  patch = patches.patch_at(used.x, used.y, square)
  if square.has_unusable { fail :site_unusable(index) }
  if patch.relief > request.max_relief { fail :site_not_level(index) }

  sure_square = Survey { ..survey, minutes: sure }.square_at(used.x, used.y, request.side)
  SurePatch { patch, sure_minutes: sure_square.minutes }
}

spec fn is_clear_of(site: SurePatch, others: [SurePatch], side: Int) -> Bool {
  every other in others { not overlap(other.patch, site.patch, side) }
}

fn Kept.has_room_for(self, site: SurePatch) -> Bool {
  claim result
    == (is_on_map(site.patch, @side, @width, @height) and is_clear_of(site, @sites, @side))

  // Every candidate is on the map, but a proof about `retain` needs an answer for any site.
  if not lies_within(site.patch.x, site.patch.y, @side, @width, @height) { return false }
  patches.is_free(@taken, @width, site.patch, @side)
}

// Returns the sites in use and the best candidates that leave them clear, best first.
pub fn Kept.with_best_of(self, take candidates: List<SurePatch>, count: Int) -> List<SurePatch> {
  spec offered = old candidates
  proved require @sites.size <= count
  proved require every site in candidates { is_on_map(site.patch, @side, @width, @height) }
  claim result.size <= count and are_apart(result, @side) and are_ranked(result)
  claim every site in @sites { result.has(site) }
  claim every site in result { @sites.has(site) or offered.has(site) }
  claim every site in offered {
    patches.is_accounted_for(site, result, @side)
      or not is_clear_of(site, @sites, @side)
      or (result.size == count
        and every other in result { @sites.has(other) or other.ranks_above(site) })
  }

  // Dropping these first saves the chooser from working through them one by one.
  candidates.retain(site => @has_room_for(site))
  added = patches.choose(candidates, @width, @height, @side, count - @sites.size)
  merged(added, @sites, proof_only(@side))
}

// Returns the sites of both lists, best first.
fn merged(take added: List<SurePatch>, kept: [SurePatch], side: ProofOnly<Int>) -> List<SurePatch> {
  spec chosen = old added
  proved require side >= 1, are_apart(added, side), are_apart(kept, side)
  proved require every site in added { is_clear_of(site, kept, side) }
  claim result.size == chosen.size + kept.size and are_apart(result, side) and are_ranked(result)
  claim every site: SurePatch { result.has(site) == (chosen.has(site) or kept.has(site)) }

  added.extend(kept)
  prove are_apart(added, side)  // So no two tie, and sorting puts them in strict order.
  added.sort_with(patches.is_better)
  added
}
