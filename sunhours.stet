// Finds level, sunny sites in a deep valley, for a mapping tool that's written in C.
//
// The tool sweeps its map with `Horizons.new`, in src/horizons.stet, and then makes these calls.

import ./src/candidates
import ./src/day
import ./src/horizons { Horizons }
import ./src/kept { SiteInUse, can_all_be_kept, is_at, is_in_use, would_do_if_kept }
import ./src/layout { Layout }
import ./src/patches { Patch, Request, are_apart, is_site, is_valid_input }
import ./src/problem { Problem }
import ./src/ranking { are_ranked, choose, has_its_due }
import ./src/sunlight { Sun, credit, is_in_doubt, is_valid_table }
import ./src/sure { sure_credit }
import ./src/sure_patches { SurePatch, is_sure_site, is_valid_sure_input }
import ./src/sure_survey { SureSurvey }
import ./src/survey { Survey }

// A panic would abort the mapping tool, so every index and sum has to be proved safe.
must only panic explicitly

// Fills two grids of the map's size. `minutes` gets each cell's direct sunlight. A row of the table
// counts if the sun is above the cell's horizon in the nearest direction on each side of it.
// `uncertain` gets 1 if terrain is missing along or between those sight lines while the sun is up,
// and otherwise 0.
export fn fill_sunlight(horizons: Horizons, suns: [Sun], edit minutes: [u16], edit uncertain: [u8])
    fails Problem {
  // A cell gets exactly the minutes in which the sun is above its horizon.
  claim if succeeds {
    every cell, total in minutes { total == suns.sum(sun => credit(horizons, cell, sun)) }
  }

  // It never gets more than the table contains.
  claim if succeeds {
    every total in minutes { total <= suns.sum(sun => sun.minutes) }
  }

  // It's marked exactly when it looks at the sun along an uncertain sight line, or through a
  // wedge that has a hole.
  claim if succeeds {
    every cell, mark in uncertain {
      mark == Int(suns.any(sun => is_in_doubt(horizons, cell, sun)))
    }
  }

  // Only bad input is refused, and then nothing is written.
  claim succeeds
    == (minutes.size == horizons.width * horizons.height
      and uncertain.size == minutes.size
      and is_valid_table(suns))
  claim if fails { minutes == old minutes and uncertain == old uncertain }

  cells = horizons.width * horizons.height
  if minutes.size != cells or uncertain.size != cells { fail :wrong_grid_size }
  if sunlight.table_problem(suns) is some(problem) { fail problem }

  day.fill(:minutes_and_marks, horizons, suns, edit minutes, edit uncertain)
}

// Fills a grid of the map's size with the minutes that unknown ground can't take away. A row of the
// table is sure for a cell if `fill_sunlight` counts it, and either it alone wouldn't mark the
// cell, or its sun clears the ceiling that was given to `Horizons.with_ceiling`.
export fn fill_sure_minutes(horizons: Horizons, suns: [Sun], edit sure_minutes: [u16])
    fails Problem {
  // A cell gets exactly the minutes of the rows that are sure for it.
  claim if succeeds {
    every cell, total in sure_minutes { total == suns.sum(sun => sure_credit(horizons, cell, sun)) }
  }

  // Only bad input is refused, and then nothing is written.
  claim succeeds == (sure_minutes.size == horizons.width * horizons.height and is_valid_table(suns))
  claim if fails { sure_minutes == old sure_minutes }

  if sure_minutes.size != horizons.width * horizons.height { fail :wrong_grid_size }
  if sunlight.table_problem(suns) is some(problem) { fail problem }

  var no_marks = List<u8>()
  day.fill(:sure_minutes, horizons, suns, edit sure_minutes, edit no_marks)
}

// Suggests patches, best first. Each is the best that doesn't overlap an earlier one, among those
// that are level, get some sun, and have no excluded or missing cell. The best has the most sun.
// A tie goes to one that's certain, then to the flattest, and then to the first in the grid.
export fn rank_patches(survey: Survey, request: Request) -> List<Patch> fails Problem {
  spec side = request.side

  // No patch overlaps another, or an excluded cell.
  claim if succeeds { are_apart(result, side) }
  claim if succeeds {
    every patch in result { not survey.has_excluded(patch.area(side)) }
  }

  // Each is on the map, is level, gets some sun and has no missing cell. It's marked exactly when
  // one of its cells is uncertain, and its total and its relief are right.
  claim if succeeds {
    every patch in result { is_site(patch, survey, request) }
  }

  // They come best first. A site is left out only if it overlaps a better one that's in the list,
  // or if the list is full of better ones.
  claim if succeeds { result.size <= request.count }
  claim if succeeds { are_ranked(result) }
  claim if succeeds {
    every site: Patch {
      if is_site(site, survey, request) { has_its_due(site, result, [], side, request.count) }
    }
  }

  // Only bad input is refused.
  claim succeeds == is_valid_input(survey, request)

  if survey.problem() is some(problem) { fail problem }
  if not request.is_valid() { fail :bad_request }

  choose(
    candidates.by_minutes(survey, request),
    Layout.new(survey.terrain, request.side),
    request.count,
  )
}

// Suggests patches as `rank_patches` does, but by the grid that `fill_sure_minutes` wrote. Every
// cell of a patch has at least `least` sure minutes, which may be 0. The best patch has the most
// sure minutes, and a tie goes by the order of `rank_patches`.
export fn rank_sure_patches(
  survey: Survey,
  request: Request,
  sure_minutes: [u16],
  least: Int,
) -> List<SurePatch> fails Problem {
  spec given = SureSurvey { survey, sure_minutes, least }
  spec side = request.side

  // No patch overlaps another, or an excluded cell.
  claim if succeeds { are_apart(result, side) }
  claim if succeeds {
    every site in result { not survey.has_excluded(site.patch.area(side)) }
  }

  // Each would do for `rank_patches`, has no cell below the least, and has the right sure total.
  claim if succeeds {
    every site in result { is_sure_site(site, given, request) }
  }

  // They come best first. A site is left out only if it overlaps a better one that's in the list,
  // or if the list is full of better ones.
  claim if succeeds { result.size <= request.count }
  claim if succeeds { are_ranked(result) }
  claim if succeeds {
    every site: SurePatch {
      if is_sure_site(site, given, request) { has_its_due(site, result, [], side, request.count) }
    }
  }

  // Only bad input is refused.
  claim succeeds == is_valid_sure_input(given, request)

  grids = SureSurvey { survey, sure_minutes, least }
  if sure_patches.input_problem(grids, request) is some(problem) { fail problem }

  choose(
    candidates.by_sure_minutes(grids, request),
    Layout.new(survey.terrain, request.side),
    request.count,
  )
}

// Suggests patches as `rank_sure_patches` does, but keeps the sites in use, however little sun they
// get. They count toward the number wanted, and being in use moves no site up or down the list.
// A site is refused if it's off the map, has an excluded or missing cell, isn't level, or overlaps
// another, since no suggested patch may. If you then leave it out while its racks stand, exclude
// those of its cells that are on the map and aren't in any site that you still give.
export fn rank_keeping_sites(
  survey: Survey,
  request: Request,
  sure_minutes: [u16],
  least: Int,
  in_use: [SiteInUse],
) -> List<SurePatch> fails Problem {
  spec given = SureSurvey { survey, sure_minutes, least }
  spec side = request.side

  // No patch overlaps another, or an excluded cell.
  claim if succeeds { are_apart(result, side) }
  claim if succeeds {
    every site in result { not survey.has_excluded(site.patch.area(side)) }
  }

  // The list has every site in use.
  claim if succeeds {
    every used in in_use {
      any site in result { is_at(site, used) }
    }
  }

  // Each is on the map, is level, has no missing cell and has the right figures. One that isn't in
  // use would also do for `rank_sure_patches`.
  claim if succeeds {
    every site in result {
      would_do_if_kept(site, given, request)
        and (is_in_use(site, in_use) or is_sure_site(site, given, request))
    }
  }

  // They come best first. A site is left out only if it overlaps a better one that's in the list or
  // one that's in use, or if the list is full of those.
  spec kept_sites = result.filter(site => is_in_use(site, in_use))
  claim if succeeds { result.size <= request.count }
  claim if succeeds { are_ranked(result) }
  claim if succeeds {
    every site: SurePatch {
      if is_sure_site(site, given, request) {
        has_its_due(site, result, kept_sites, side, request.count)
      }
    }
  }

  // Only bad input is refused, and sites that no list could have.
  claim succeeds
    == (is_valid_sure_input(given, request)
      and in_use.size <= request.count
      and can_all_be_kept(in_use, survey, request))

  grids = SureSurvey { survey, sure_minutes, least }
  if sure_patches.input_problem(grids, request) is some(problem) { fail problem }
  if in_use.size > request.count { fail :bad_request }

  layout = kept.lay_out(in_use, grids, request)
  choose(candidates.by_sure_minutes(grids, request), layout, request.count)
}
