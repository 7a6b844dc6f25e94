// Follows the rules from a map to its grids, through the calls that a caller makes in turn.

import ./src/ceiling { Outlook, is_high_enough }
import ./src/compass { DirectionCount, Step, is_beside, is_in_wedge }
import ./src/fan { Fan }
import ./src/horizons { Horizons }
import ./src/patches { Request, are_apart }
import ./src/problem { Problem }
import ./src/ranking { are_ranked, has_its_due }
import ./src/sight { Sight }
import ./src/sunlight { Sun, credit, is_in_doubt, is_valid_table }
import ./src/sure_patches { SurePatch, is_valid_sure_input }
import ./src/sure_survey { SureSurvey }
import ./src/survey { Survey }
import ./src/terrain { Terrain, max_side, missing }
import ./src/way { Way, along, hole_is_in_wedge_or_on_its_side, only_a_diagonal_grazes, way_to }
import ./sunhours { fill_sunlight, fill_sure_minutes, rank_keeping_sites, rank_sure_patches }

// A sight line beside the sun crosses a missing cell, or leaves the map within the margin. Or the
// sun stands between two of them, and so does a missing cell's center.
spec fn lacks_terrain(
  horizons: Horizons,
  terrain: Terrain,
  margin: Int,
  cell: Int,
  sun: Sun,
) -> Bool {
  require terrain.is_valid()

  any direction in 0..horizons.azimuths.size {
    sight = horizons.sight(terrain, cell, direction)
    next = compass.step_after(direction, horizons.azimuths.size)
    (is_beside(horizons.azimuths, direction, sun.azimuth)
        and (sight.crosses_hole() or sight.ends_within(margin)))
      or (is_in_wedge(horizons.azimuths, direction, sun.azimuth) and sight.has_hole_in_wedge(next))
  }
}

// A proof can't turn an azimuth into a straight line. So this allows any line between the two
// directions that the sun stands between, or else the line of the one that it stands on.
spec fn may_point_at(horizons: Horizons, way: Way, sun: Sun) -> Bool {
  any direction in 0..horizons.azimuths.size { may_point_by(horizons, direction, way, sun) }
}

spec fn may_point_by(horizons: Horizons, direction: Int, way: Way, sun: Sun) -> Bool {
  require 0 <= direction < horizons.azimuths.size

  own = along(compass.step_of(direction, horizons.azimuths.size))
  next = along(compass.step_after(direction, horizons.azimuths.size))
  if is_in_wedge(horizons.azimuths, direction, sun.azimuth) {
    own.aside(way) > 0 and next.aside(way) < 0
  } else {
    horizons.azimuths[direction] == sun.azimuth % 36_000 and way == own
  }
}

// The straight line from the cell toward the sun touches a missing cell, or may do.
spec fn looks_across_hole(horizons: Horizons, terrain: Terrain, cell: Int, sun: Sun) -> Bool {
  opaque

  require terrain.is_valid()

  any way: Way {
    may_point_at(horizons, way, sun) and any hole, elevation in terrain.elevations {
      elevation == missing and way.touches(way_to(terrain, cell, hole))
    }
  }
}

pub fn sweep_and_fill(
  terrain: Terrain,
  directions: Int,
  margin: Int,
  suns: [Sun],
  edit minutes: [u16],
  edit uncertain: [u8],
) -> Horizons fails Problem {
  // A cell is marked exactly when terrain is missing toward a sun that's up.
  claim if succeeds {
    every cell, mark in uncertain {
      mark == Int(
        suns.any(sun => sun.altitude > 0 and lacks_terrain(result, terrain, margin, cell, sun))
      )
    }
  }

  // No cell that looks at the sun across a hole is left unmarked.
  claim if succeeds {
    every cell, mark in uncertain {
      every sun in suns {
        if sun.altitude > 0 and looks_across_hole(result, terrain, cell, sun) { mark == 1 }
      }
    }
  }

  // A missing cell gets no sun.
  claim if succeeds {
    every cell, total in minutes {
      if terrain.elevations[cell] == missing { total == 0 }
    }
  }

  // No cell gets any from a sun that isn't up.
  claim if succeeds {
    every total in minutes {
      total <= suns.sum(sun => if sun.altitude > 0 { sun.minutes } else { 0 })
    }
  }

  // Good input gets through both calls.
  spec cells = terrain.elevations.size
  spec is_good = terrain.is_valid()
    and DirectionCount.of(directions) is not none
    and margin >= 0
    and is_valid_table(suns)
  claim if is_good and minutes.size == cells and uncertain.size == cells { succeeds }

  horizons = Horizons.new(terrain, directions, margin)
  fill_sunlight(horizons, suns, edit minutes, edit uncertain)
  prove every cell in 0..minutes.size {
    every sun in suns { row_follows_map(horizons, terrain, margin, cell, sun) }
  } by {
    horizons_carry_map(horizons, terrain, margin, cell, sun)
  }

  prove every cell in 0..minutes.size {
    every sun in suns {
      if looks_across_hole(horizons, terrain, cell, sun) {
        lacks_terrain(horizons, terrain, margin, cell, sun)
      }
    }
  } by {
    rules_cover_sun(horizons, terrain, margin, cell, sun)
  }

  horizons
}

spec fn row_follows_map(
  horizons: Horizons,
  terrain: Terrain,
  margin: Int,
  cell: Int,
  sun: Sun,
) -> Bool {
  is_in_doubt(horizons, cell, sun)
      == (sun.altitude > 0 and lacks_terrain(horizons, terrain, margin, cell, sun))
    and if terrain.elevations[cell] == missing or sun.altitude <= 0 {
      credit(horizons, cell, sun) == 0
    }
}

proof fn horizons_carry_map(
  horizons: Horizons,
  terrain: Terrain,
  margin: Int,
  cell: Int,
  sun: Sun,
) {
  require horizons.are_of(terrain, margin),
    0 <= cell < terrain.elevations.size,
    sun.altitude <= 9_000
  claim row_follows_map(horizons, terrain, margin, cell, sun)

  prove terrain.elevation(cell % terrain.width, cell / terrain.width) == terrain.elevations[cell]
  prove every direction in 0..horizons.azimuths.size {
    horizons.sight(terrain, cell, direction).has_wedge(
      compass.step_after(direction, horizons.azimuths.size),
      horizons.is_wedge_marked(cell, direction),
    )
  }

  prove every direction in 0..horizons.azimuths.size {
    horizons.sight(terrain, cell, direction)
      .has_horizon(horizons.angle(cell, direction), horizons.is_marked(cell, direction), margin)
  }

  spec before = compass.flanks(horizons.azimuths, sun.azimuth).before
  prove is_beside(horizons.azimuths, before, sun.azimuth)
  if terrain.elevations[cell] == missing {
    prove horizons.is_marked(cell, before)
        and lacks_terrain(horizons, terrain, margin, cell, sun) by {
      no_hole_is_overlooked(terrain, cell, compass.step_of(before, horizons.azimuths.size), cell)
    }
  }
}

// Wherever a missing cell is, a sight line that touches any part of it crosses a hole.
pub proof fn no_hole_is_overlooked(terrain: Terrain, cell: Int, step: Step, hole: Int) {
  require terrain.is_valid(), 0 <= cell < terrain.elevations.size
  require terrain.elevations.get(hole) == missing

  spec center = way_to(terrain, cell, hole)
  spec line = sight.from_cell(terrain, cell, step)
  spec is_near = along(step).touches(center) or along(step).goes_close_by(center)
  claim if is_near { line.crosses_hole() }

  quotient_bound(cell, terrain.width, terrain.height)
  quotient_bound(hole, terrain.width, terrain.height)
  spec columns = center.east.abs()
  spec rows = center.north.abs()

  if along(step).goes_close_by(center) {
    spec pace = if step.east.abs() >= step.north.abs() { columns } else { rows }
    prove line.passes(pace, hole % terrain.width, hole / terrain.width)
    prove line.passes_hole(pace)
  } else if is_near {
    only_a_diagonal_grazes(along(step), center)
    prove line.grazes(min(columns, rows), hole % terrain.width, hole / terrain.width)
  }
}

// A sight line crosses a hole only if it does touch a missing cell, or goes close by one's center.
pub proof fn no_hole_is_imagined(terrain: Terrain, cell: Int, step: Step) {
  require terrain.is_valid(), 0 <= cell < terrain.elevations.size

  spec line = sight.from_cell(terrain, cell, step)
  spec has_cause = any hole, elevation in terrain.elevations {
    center = way_to(terrain, cell, hole)
    elevation == missing and (along(step).touches(center) or along(step).goes_close_by(center))
  }

  claim if line.crosses_hole() { has_cause }

  prove every pace in 0..max_side {
    every y in 0..terrain.height {
      every x in 0..terrain.width {
        if (line.passes(pace, x, y) or line.grazes(pace, x, y))
            and terrain.elevation(x, y) == missing {
          has_cause
        }
      }
    }
  } by {
    paces_keep_close(line, pace, x, y)
  }
}

proof fn paces_keep_close(line: Sight, pace: Int, x: Int, y: Int) {
  require line.paces == line.step.paces(), pace >= 0

  spec way = along(line.step)
  spec center = Way { east: x - line.x, north: line.y - y }
  claim if line.passes(pace, x, y) { way.goes_close_by(center) }
  claim if line.grazes(pace, x, y) { way.touches(center) }

  if line.passes(pace, x, y) {
    prove way.leads_toward(center)
    if way.east.abs() == line.paces {
      prove center.east == pace * way.east.sign()
    } else {
      prove center.north == pace * way.north.sign()
    }
  }
}

proof fn rules_cover_sun(horizons: Horizons, terrain: Terrain, margin: Int, cell: Int, sun: Sun) {
  require terrain.is_valid(), 0 <= cell < terrain.elevations.size, 0 <= sun.azimuth <= 36_000
  claim if looks_across_hole(horizons, terrain, cell, sun) {
    lacks_terrain(horizons, terrain, margin, cell, sun)
  }

  spec count = horizons.azimuths.size
  prove every way: Way {
    every hole, elevation in terrain.elevations {
      every direction in 0..count {
        if elevation == missing
            and way.touches(way_to(terrain, cell, hole))
            and may_point_by(horizons, direction, way, sun) {
          lacks_terrain(horizons, terrain, margin, cell, sun)
        }
      }
    }
  } by {
    spec step = compass.step_of(direction, count)
    spec next = compass.step_after(direction, count)
    no_hole_is_overlooked(terrain, cell, step, hole)
    if is_in_wedge(horizons.azimuths, direction, sun.azimuth) {
      compass.steps_go_clockwise(direction, count)
      hole_is_in_wedge_or_on_its_side(along(step), along(next), way, way_to(terrain, cell, hole))
      no_hole_is_overlooked(terrain, cell, next, hole)
      prove if along(step).aside(way_to(terrain, cell, hole)) > 0
          and along(next).aside(way_to(terrain, cell, hole)) < 0 {
        sight.from_cell(terrain, cell, step).has_hole_in_wedge(next)
      }
    }
  }
}

pub fn fill_both(
  horizons: Horizons,
  suns: [Sun],
  edit minutes: [u16],
  edit uncertain: [u8],
  edit sure_minutes: [u16],
) fails Problem {
  // A cell's sure minutes are never more than its minutes, and equal them if it has no mark.
  claim if succeeds {
    every cell, total in sure_minutes {
      total <= minutes[cell] and if uncertain[cell] == 0 { total == minutes[cell] }
    }
  }

  fill_sunlight(horizons, suns, edit minutes, edit uncertain)
  fill_sure_minutes(horizons, suns, edit sure_minutes)
}

// It's the same map, with any of its holes filled in, up to the ceiling.
spec fn is_filled_in(filled: Terrain, terrain: Terrain, top: Int) -> Bool {
  filled.width == terrain.width
    and filled.height == terrain.height
    and every y in 0..terrain.height {
      every x in 0..terrain.width {
        if terrain.is_hole(x, y) {
          filled.elevation(x, y) <= top
        } else {
          filled.elevation(x, y) == terrain.elevation(x, y)
        }
      }
    }
}

// Wherever filling in the holes changes the ground under a sight line, the new ground is no higher
// than the ceiling, and is beyond some of the unknown ground that its angle allows for.
pub proof fn filled_ground_is_allowed_for(
  line: Sight,
  pace: Int,
  sides: Fan,
  edge_margin: Int,
  top: Int,
  filled: Terrain,
) {
  spec terrain = line.terrain
  spec outlook = Outlook { terrain, x: line.x, y: line.y, fan: sides, edge_margin }

  require terrain.is_valid(), line.is_on_map(0), pace >= 1, line.is_on_map(pace)
  require line.paces == line.step.east.abs() or line.paces == line.step.north.abs()
  require line.step == sides.left or line.step == sides.right
  require is_high_enough(terrain, edge_margin, top), is_filled_in(filled, terrain, top)

  spec later = Sight { ..line, terrain: filled }
  claim if later.ground(pace) != line.ground(pace) {
    later.ground(pace) is some(height) and height <= top * line.paces and any gap in 0..max_side {
      outlook.has_unknown_at(gap) and gap * line.paces < pace * line.step.paces()
    }
  }

  spec parts = line.paces
  spec column = line.column(pace)
  spec row = line.row(pace)
  prove column % parts == 0 or row % parts == 0
  spec (west, east) = (column / parts, column.ceil_div(parts))
  spec (north, south) = (row / parts, row.ceil_div(parts))
  prove 0 <= west <= east < terrain.width
    and 0 <= north <= south < terrain.height
    and east - west + south - north <= 1
  if later.ground(pace) != line.ground(pace) {
    prove terrain.is_hole(west, north) or terrain.is_hole(east, south)
    slope_is_under_its_ends(
      filled.elevation(west, north),
      filled.elevation(east, south),
      column % parts + row % parts,
      parts,
      top,
    )
    if terrain.is_hole(west, north) {
      hole_under_line_is_counted(line, pace, outlook, west, north)
    } else {
      hole_under_line_is_counted(line, pace, outlook, east, south)
    }
  }
}

proof fn slope_is_under_its_ends(first: Int, second: Int, part: Int, parts: Int, top: Int) {
  require first <= top, second <= top, 0 <= part <= parts
  claim first * parts + (second - first) * part <= top * parts
}

proof fn hole_under_line_is_counted(line: Sight, pace: Int, outlook: Outlook, x: Int, y: Int) {
  require outlook.terrain.is_valid(),
    outlook.terrain.is_hole(x, y),
    pace >= 1,
    line.passes(pace, x, y)
  require outlook.x == line.x, outlook.y == line.y, 0 <= line.x < max_side, 0 <= line.y < max_side
  require line.paces == line.step.east.abs() or line.paces == line.step.north.abs()
  require line.step == outlook.fan.left or line.step == outlook.fan.right

  spec center = Way { east: x - line.x, north: line.y - y }
  spec gap = center.extent() - 1
  claim 0 <= gap < max_side and outlook.has_unknown_at(gap)
  claim gap * line.paces < pace * line.step.paces()

  if line.step.east.abs() == line.paces {
    prove center.east == pace * line.step.east.sign()
  } else {
    prove center.north == pace * line.step.north.sign()
  }

  scaling_keeps_order(line.step.east.abs(), line.step.paces(), pace)
  scaling_keeps_order(line.step.north.abs(), line.step.paces(), pace)
  prove (center.east.abs() - 1) * line.paces < pace * line.step.east.abs()
  prove (center.north.abs() - 1) * line.paces < pace * line.step.north.abs()
  prove along(line.step).leads_toward(center)
  prove along(line.step).goes_close_by(center)
}

// With no sites in use, the list is exactly that of the plain ranking by sure minutes.
pub fn keeping_nothing_changes_nothing(
  survey: Survey,
  request: Request,
  sure: [u16],
  least: Int,
) -> (List<SurePatch>, List<SurePatch>) fails Problem {
  claim succeeds == is_valid_sure_input(SureSurvey { survey, sure_minutes: sure, least }, request)
  claim if succeeds { result.0 == result.1 }

  usual = rank_sure_patches(survey, request, sure, least)
  keeping = rank_keeping_sites(survey, request, sure, least, [])
  proof rankings_agree(usual, keeping, request.side, request.count, min(usual.size, keeping.size))
  (usual, keeping)
}

// Two rankings that account for each other's patches agree on their first `length`, and if one ends
// there, so does the other.
proof fn rankings_agree(a: [SurePatch], b: [SurePatch], side: Int, count: Int, length: Int) {
  require 0 <= length <= min(a.size, b.size), a.size <= count, b.size <= count
  require are_ranked(a), are_ranked(b), are_apart(a, side), are_apart(b, side)
  require every site in a { has_its_due(site, b, [], side, count) }
  require every site in b { has_its_due(site, a, [], side, count) }

  claim every i in 0..length { a[i] == b[i] }
  claim (a.size == length) == (b.size == length)
  claim if length < min(a.size, b.size) { a[length] == b[length] }
  decreases length

  if length > 0 { rankings_agree(a, b, side, count, length - 1) }

  // Neither list's next patch beats the other's, since nothing there could account for it.
  prove if length < a.size { length < b.size and not a[length].ranks_above(b[length]) }
  prove if length < b.size { length < a.size and not b[length].ranks_above(a[length]) }
}
