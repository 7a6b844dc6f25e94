// The grids that sites are chosen from, and what they say about a rectangle of cells.

import ./area { Area }
import ./problem { Problem }
import ./squares { Grids, Joinable }
import ./terrain { Terrain, missing }

// All that's known about a map. Each grid has one item for each of the terrain's cells.
pub data Survey {
  terrain: Terrain,
  // These two are what `fill_sunlight` wrote. If an elevation changes, sweep and fill them again.
  minutes: [u16],
  uncertain: [u8],
  // Anything but 0 excludes a cell.
  excluded: [u8],
}

pub fn Survey.problem(self) -> Problem? {
  claim (result is none) == @is_valid()

  if @terrain.problem() is some(problem) { return problem }
  cells = @terrain.elevations.size
  if @minutes.size != cells or @uncertain.size != cells or @excluded.size != cells {
    return :wrong_grid_size
  }

  none
}

// What matters about some cells, to someone who's looking for a site.
pub data Summary {
  lowest: i32,
  highest: i32,
  minutes: Int,
  has_uncertain: Bool,
  has_unusable: Bool,
}

pub Summary is Joinable {
  fn joined(self, other: Summary) -> Summary {
    Summary {
      lowest: min(@lowest, other.lowest),
      highest: max(@highest, other.highest),
      minutes: add_minutes(@minutes, other.minutes),
      has_uncertain: @has_uncertain or other.has_uncertain,
      has_unusable: @has_unusable or other.has_unusable,
    }
  }
}

pub fn add_minutes(a: Int, b: Int) -> Int {
  a.checked_add(b) else panic("no memory holds so many cells")
}

pub Survey is Grids {
  Summary = Summary

  fn width(self) -> Int { @terrain.width }
  fn height(self) -> Int { @terrain.height }

  spec fn is_valid(self) -> Bool {
    cells = @terrain.width * @terrain.height
    @terrain.is_valid()
      and @minutes.size == cells
      and @uncertain.size == cells
      and @excluded.size == cells
  }

  fn summary_at(self, x: Int, y: Int) -> Summary {
    cell = y * @terrain.width + x
    elevation = @terrain.elevations[cell]
    Summary {
      lowest: elevation,
      highest: elevation,
      minutes: @minutes[cell],
      has_uncertain: @uncertain[cell] != 0,
      has_unusable: elevation == missing or @excluded[cell] != 0,
    }
  }

  spec fn has_summary(self, area: Area, summary: Summary) -> Bool {
    opaque
    @spans(area, summary.lowest, summary.highest)
      and summary.minutes == @minutes_in(area)
      and summary.has_uncertain == @has_uncertain(area)
      and summary.has_unusable == @has_unusable(area)
  }
}

pub spec fn Survey.minutes_in(self, area: Area) -> Int { area.total(@minutes, @terrain.width) }

spec fn Survey.is_uncertain(self, x: Int, y: Int) -> Bool {
  @uncertain.get(y * @terrain.width + x) != 0
}

pub spec fn Survey.has_uncertain(self, area: Area) -> Bool {
  any y in area.north..area.south {
    any x in area.west..area.east { @is_uncertain(x, y) }
  }
}

spec fn Survey.is_excluded(self, x: Int, y: Int) -> Bool {
  @excluded.get(y * @terrain.width + x) != 0
}

pub spec fn Survey.has_excluded(self, area: Area) -> Bool {
  any y in area.north..area.south {
    any x in area.west..area.east { @is_excluded(x, y) }
  }
}

pub spec fn Survey.has_unusable(self, area: Area) -> Bool {
  @has_excluded(area) or @has_elevation(area, missing)
}

// The area's highest cell is that far above its lowest.
pub spec fn Survey.has_relief(self, area: Area, relief: Int) -> Bool {
  any lowest: i32 { @spans(area, lowest, Int(lowest) + relief) }
}

// These are the elevations of the area's lowest and highest cells.
spec fn Survey.spans(self, area: Area, lowest: Int, highest: Int) -> Bool {
  @has_elevation(area, lowest)
    and @has_elevation(area, highest)
    and every y in area.north..area.south {
      every x in area.west..area.east { lowest <= @terrain.elevation(x, y) <= highest }
    }
}

spec fn Survey.has_elevation(self, area: Area, elevation: Int) -> Bool {
  any y in area.north..area.south {
    any x in area.west..area.east { @terrain.elevation(x, y) == elevation }
  }
}
