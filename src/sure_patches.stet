// Ranks patches by their sure minutes.

import ./area { Area }
import ./patches { Patch, Request, Site, is_site }
import ./problem { Problem }
import ./strips { Strips }
import ./survey { Summary, Survey }
import ./terrain { Terrain }

pub data SurePatch {
  patch: Patch,
  // The sure minutes of all its cells, added up.
  sure_minutes: Int,
}

pub SurePatch is Site {
  fn ground(self) -> Patch { @patch }

  fn is_better(self, other: SurePatch) -> Bool {
    claim result == @ranks_above(other)

    @sure_minutes > other.sure_minutes
      or (@sure_minutes == other.sure_minutes and @patch.is_better(other.patch))
  }

  spec fn ranks_above(self, other: SurePatch) -> Bool {
    if @sure_minutes != other.sure_minutes { return @sure_minutes > other.sure_minutes }
    @patch.ranks_above(other.patch)
  }
}

// Its patch would do by itself, each of its cells has at least `least` sure minutes, and its sure
// total is theirs.
pub spec fn is_sure_site(
  site: SurePatch,
  survey: Survey,
  request: Request,
  sure: [u16],
  least: Int,
) -> Bool {
  opaque
  area = Area(site.patch.x, site.patch.y, request.side, request.side)
  is_site(site.patch, survey, request)
    and area.has_throughout(least, sure, survey.terrain.width)
    and site.sure_minutes == area.total(sure, survey.terrain.width)
}

pub spec fn is_valid_input(survey: Survey, request: Request, sure: [u16], least: Int) -> Bool {
  survey.is_valid()
    and request.side >= 2
    and request.max_relief >= 0
    and request.count >= 0
    and least >= 0
    and sure.size == survey.minutes.size
    and every cell, total in sure { total <= survey.minutes[cell] }
}

pub fn input_problem(survey: Survey, request: Request, sure: [u16], least: Int) -> Problem? {
  claim (result is none) == is_valid_input(survey, request, sure, least)

  if survey.problem() is some(problem) { return problem }
  if sure.size != survey.minutes.size { return :wrong_grid_size }
  if not request.is_valid() or least < 0 { return :bad_request }
  for cell, total in sure {
    if total > survey.minutes[cell] { return :too_many_sure_minutes }
  }

  none
}

// Returns every square that would do by itself.
pub fn candidates(survey: Survey, request: Request, sure: [u16], least: Int) -> List<SurePatch> {
  proved require survey.is_valid(), request.side >= 1, sure.size == survey.minutes.size
  claim every site: SurePatch {
    result.has(site) == is_sure_site(site, survey, request, sure, least)
  }

  Terrain { width, height, .. } = survey.terrain
  if request.side > min(width, height) { return [] }

  // The sure minutes get a survey of their own, since a wider Summary would cost the other ranking
  // time and memory.
  below_least = sure.map(minutes => u8(Int(minutes < least)))
  sure_strips = Strips.new(Survey { ..survey, minutes: sure, excluded: below_least }, request.side)
  strips = Strips.new(survey, request.side)
  var found = List<SurePatch>()
  for x in 0..width - request.side + 1 {
    sure_squares = sure_strips.squares_at(x)
    for y, square in strips.squares_at(x) {
      invariant every site: SurePatch {
        found.has(site)
          == (is_sure_site(site, survey, request, sure, least)
            and (site.patch.x, site.patch.y) < (x, y))
      }

      proof square_decides(survey, request, sure, least, below_least, x, y, sure_squares[y])
      if sure_squares[y].has_unusable { continue }
      if patches.site_at(x, y, square, proof_only(survey), request) is some(patch) {
        found.push(SurePatch { patch, sure_minutes: sure_squares[y].minutes })
      }
    }
  }

  found
}

proof fn square_decides(
  survey: Survey,
  request: Request,
  sure: [u16],
  least: Int,
  below_least: [u8],
  x: Int,
  y: Int,
  square: Summary,
) {
  spec side = request.side
  spec masked = Survey { ..survey, minutes: sure, excluded: below_least }
  spec area = Area(x, y, side, side)

  require survey.is_valid(), sure.size == survey.minutes.size, below_least.size == sure.size
  require every cell, minutes in sure { below_least[cell] == Int(minutes < least) }
  require masked.has_summary(area, square)

  claim every site: SurePatch {
    if site.patch.x == x and site.patch.y == y {
      is_sure_site(site, survey, request, sure, least)
        == (is_site(site.patch, survey, request)
          and not square.has_unusable
          and site.sure_minutes == square.minutes)
    }
  }

  prove if not survey.has_unusable(area) {
    area.has_throughout(least, sure, survey.terrain.width) == not masked.has_unusable(area)
  }
}
