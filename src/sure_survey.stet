// The grids that a ranking by sure minutes reads, and what they say about a rectangle of cells.

import ./area { Area }
import ./squares { Grids, Joinable }
import ./survey { Summary, Survey }

pub data SureSurvey {
  survey: Survey,
  sure_minutes: [u16],
  // The sure minutes that each cell of a new site must have.
  least: Int,
}

// A Summary has no such fields itself, since they'd cost the ranking by minutes time and memory.
pub data SureSummary { ground: Summary, sure_minutes: Int, has_least_throughout: Bool }

pub SureSummary is Joinable {
  fn joined(self, other: SureSummary) -> SureSummary {
    SureSummary {
      ground: @ground.joined(other.ground),
      sure_minutes: survey.add_minutes(@sure_minutes, other.sure_minutes),
      has_least_throughout: @has_least_throughout and other.has_least_throughout,
    }
  }
}

pub SureSurvey is Grids {
  Summary = SureSummary

  fn width(self) -> Int { @survey.width() }
  fn height(self) -> Int { @survey.height() }

  spec fn is_valid(self) -> Bool {
    @survey.is_valid() and @sure_minutes.size == @survey.minutes.size
  }

  fn summary_at(self, x: Int, y: Int) -> SureSummary {
    sure_minutes = @sure_minutes[y * @width() + x]
    has_least_throughout = sure_minutes >= @least
    SureSummary { ground: @survey.summary_at(x, y), sure_minutes, has_least_throughout }
  }

  spec fn has_summary(self, area: Area, summary: SureSummary) -> Bool {
    opaque
    @survey.has_summary(area, summary.ground)
      and summary.sure_minutes == @sure_minutes_in(area)
      and summary.has_least_throughout == @has_least_throughout(area)
  }
}

pub spec fn SureSurvey.sure_minutes_in(self, area: Area) -> Int {
  area.total(@sure_minutes, @survey.terrain.width)
}

pub spec fn SureSurvey.has_least_throughout(self, area: Area) -> Bool {
  area.has_throughout(@least, @sure_minutes, @survey.terrain.width)
}
