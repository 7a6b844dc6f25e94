// Says what a patch of ground is, and which patches would do as sites.

import ./area { Area }
import ./survey { Summary, Survey }

// Which patches are wanted.
pub data Request {
  // A patch is a square with this many cells on a side. It's at least 2, since one cell's elevation
  // doesn't show whether the ground is level.
  side: Int,
  // How far a patch's highest cell may be above its lowest, in millimeters.
  max_relief: Int,
  // The most patches to suggest.
  count: Int,
}

pub fn Request.is_valid(self) -> Bool { @side >= 2 and @max_relief >= 0 and @count >= 0 }

// What every ranking needs of its input.
pub spec fn is_valid_input(survey: Survey, request: Request) -> Bool {
  survey.is_valid() and request.side >= 2 and request.max_relief >= 0 and request.count >= 0
}

pub data Patch {
  // The column and the row of its northwest cell.
  x: Int,
  y: Int,
  // The sunlit minutes of all its cells, added up.
  total_minutes: Int,
  // How far its highest cell is above its lowest, in millimeters.
  relief: u32,
  // One of its cells is uncertain, so it may get less sun than this says.
  is_uncertain: Bool,
}

pub spec fn Patch.area(self, side: Int) -> Area { Area(@x, @y, side, side) }

// What a ranking lists. It has a patch of ground, and an order of its own.
pub trait Site: Plain + Equal {
  ground(self) -> Patch
    claim never panics
    claim terminates

  is_better(self, other: Self) -> Bool
  spec ranks_above(self, other: Self) -> Bool
}

pub Patch is Site {
  fn ground(self) -> Patch { self }

  fn is_better(self, other: Patch) -> Bool {
    claim result == @ranks_above(other)

    (other.total_minutes, @is_uncertain, @relief, @y, @x)
      < (@total_minutes, other.is_uncertain, other.relief, other.y, other.x)
  }

  spec fn ranks_above(self, other: Patch) -> Bool {
    if @total_minutes != other.total_minutes { return @total_minutes > other.total_minutes }
    if @is_uncertain != other.is_uncertain { return not @is_uncertain }
    if @relief != other.relief { return @relief < other.relief }
    if @y != other.y { @y < other.y } else { @x < other.x }
  }
}

pub spec fn overlap(a: Patch, b: Patch, side: Int) -> Bool { a.area(side).overlaps(b.area(side)) }

pub spec fn are_apart<T: Site>(patches: [T], side: Int) -> Bool {
  every i, a in patches {
    every j, b in patches { i == j or not overlap(a.ground(), b.ground(), side) }
  }
}

// It's on the map, has no excluded or missing cell, and is as level as the request asks.
pub spec fn is_level_ground(area: Area, survey: Survey, request: Request) -> Bool {
  opaque
  area.is_on_map(survey.terrain.width, survey.terrain.height)
    and not survey.has_unusable(area)
    and any relief: u32 {
      survey.has_relief(area, relief) and relief <= request.max_relief
    }
}

// It's on such ground, and its relief, total and mark are those of its cells.
pub spec fn would_do_but_for_sun(patch: Patch, survey: Survey, request: Request) -> Bool {
  area = patch.area(request.side)
  is_level_ground(area, survey, request)
    and survey.has_relief(area, patch.relief)
    and patch.total_minutes == survey.minutes_in(area)
    and patch.is_uncertain == survey.has_uncertain(area)
}

// It also gets some sun, and so would do by itself.
pub spec fn is_site(patch: Patch, survey: Survey, request: Request) -> Bool {
  opaque
  would_do_but_for_sun(patch, survey, request) and patch.total_minutes > 0
}

pub fn patch_at(x: Int, y: Int, square: Summary) -> Patch {
  proved require square.lowest <= square.highest

  relief = u32(Int(square.highest) - square.lowest)
  Patch { x, y, total_minutes: square.minutes, relief, is_uncertain: square.has_uncertain }
}
