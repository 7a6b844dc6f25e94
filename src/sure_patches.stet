// Says what a ranking by sure minutes lists, and which patches would do for it.

import ./patches { Patch, Request, Site, is_site, is_valid_input }
import ./problem { Problem }
import ./sure_survey { SureSurvey }

pub data SurePatch {
  patch: Patch,
  // The sure minutes of all its cells, added up.
  sure_minutes: Int,
}

pub SurePatch is Site {
  fn ground(self) -> Patch { @patch }

  fn is_better(self, other: SurePatch) -> Bool {
    claim result == @ranks_above(other)

    @sure_minutes > other.sure_minutes
      or (@sure_minutes == other.sure_minutes and @patch.is_better(other.patch))
  }

  spec fn ranks_above(self, other: SurePatch) -> Bool {
    if @sure_minutes != other.sure_minutes { return @sure_minutes > other.sure_minutes }
    @patch.ranks_above(other.patch)
  }
}

pub spec fn has_sure_total(site: SurePatch, sure: SureSurvey, side: Int) -> Bool {
  site.sure_minutes == sure.sure_minutes_in(site.patch.area(side))
}

// Its patch would do by itself, it has its cells' sure total, and none of them is below the least.
pub spec fn is_sure_site(site: SurePatch, sure: SureSurvey, request: Request) -> Bool {
  opaque
  is_site(site.patch, sure.survey, request)
    and has_sure_total(site, sure, request.side)
    and sure.has_least_throughout(site.patch.area(request.side))
}

pub spec fn is_valid_sure_input(sure: SureSurvey, request: Request) -> Bool {
  is_valid_input(sure.survey, request)
    and sure.least >= 0
    and sure.sure_minutes.size == sure.survey.minutes.size
    and every cell, total in sure.sure_minutes { total <= sure.survey.minutes[cell] }
}

pub fn input_problem(sure: SureSurvey, request: Request) -> Problem? {
  claim (result is none) == is_valid_sure_input(sure, request)

  SureSurvey { survey, sure_minutes, least } = sure
  if survey.problem() is some(problem) { return problem }
  if sure_minutes.size != survey.minutes.size { return :wrong_grid_size }
  if not request.is_valid() or least < 0 { return :bad_request }
  for cell, total in sure_minutes {
    if total > survey.minutes[cell] { return :too_many_sure_minutes }
  }

  none
}
