// Finds the squares that would each do as a site, for a ranking to choose from.

import ./area { Area }
import ./patches { Patch, Request, Site, is_site }
import ./squares { Grids }
import ./strips { Strips }
import ./sure_patches { SurePatch, is_sure_site }
import ./sure_survey { SureSummary, SureSurvey }
import ./survey { Summary, Survey }

// Grids in which one kind of site is sought.
trait SiteSource: Grids {
  type Found: Site

  spec offers(self, site: Self.Found, request: Request) -> Bool

  // Returns the site on the square at column x and row y, or none if it wouldn't do.
  site_at(self, x: Int, y: Int, square: Self.Summary, request: Request) -> Self.Found?
    proved require 0 <= x <= @width() - request.side, 0 <= y <= @height() - request.side
    proved require @has_summary(Area(x, y, request.side, request.side), square)
    claim every site: Self.Found {
      (result == site) == (@offers(site, request) and site.ground().x == x and site.ground().y == y)
    }
}

Survey is SiteSource {
  Found = Patch

  spec fn offers(self, site: Patch, request: Request) -> Bool { is_site(site, self, request) }

  fn site_at(self, x: Int, y: Int, square: Summary, request: Request) -> Patch? {
    patch = patches.patch_at(x, y, square)
    if square.has_unusable or patch.relief > request.max_relief or square.minutes <= 0 {
      return none
    }

    patch
  }
}

SureSurvey is SiteSource {
  Found = SurePatch

  spec fn offers(self, site: SurePatch, request: Request) -> Bool {
    is_sure_site(site, self, request)
  }

  fn site_at(self, x: Int, y: Int, square: SureSummary, request: Request) -> SurePatch? {
    if not square.has_least_throughout { return none }
    patch = try @survey.site_at(x, y, square.ground, request)
    SurePatch { patch, sure_minutes: square.sure_minutes }
  }
}

// These two keep `find` private. Its indexes are proved safe for these grids, and not for any that
// another package might bring.
pub fn by_minutes(survey: Survey, request: Request) -> List<Patch> {
  proved require survey.is_valid(), request.side >= 1

  find(survey, request)
}

pub fn by_sure_minutes(sure: SureSurvey, request: Request) -> List<SurePatch> {
  proved require sure.is_valid(), request.side >= 1

  find(sure, request)
}

fn find<S: SiteSource>(source: S, request: Request) -> List<S.Found> {
  proved require source.is_valid(), request.side >= 1
  claim every site: S.Found { result.has(site) == source.offers(site, request) }

  if request.side > min(source.width(), source.height()) { return [] }

  strips = Strips.new(source, request.side)
  var found = List<S.Found>()
  for x in 0..source.width() - request.side + 1 {
    for y, square in strips.squares_at(x) {
      invariant every site: S.Found {
        found.has(site)
          == (source.offers(site, request) and (site.ground().x, site.ground().y) < (x, y))
      }

      if source.site_at(x, y, square, request) is some(site) { found.push(site) }
    }
  }

  found
}
