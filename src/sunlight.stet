// Says what a table of sun positions is, and which minutes and marks each of its rows gives a cell.

import ./angles { full_turn, right_angle }
import ./compass { Flanks, is_beside, is_in_wedge }
import ./horizons { Horizons }
import ./packing { Horizon, Packed, toward_sun }
import ./problem { Problem }

// The most that a cell of the minutes grid can hold.
export const max_minutes = 65_535

// One row of the sun table. The rows may be in any order.
pub data Sun {
  // In hundredths of a degree clockwise from the grid's north, from 0 to 36,000.
  azimuth: Int,
  // In hundredths of a degree above level, from -9,000 to 9,000.
  altitude: Int,
  // How much of the day this position stands for.
  minutes: Int,
}

fn Sun.is_valid(self) -> Bool {
  0 <= @azimuth <= full_turn and -right_angle <= @altitude <= right_angle and @minutes >= 0
}

pub spec fn is_valid_table(suns: [Sun]) -> Bool {
  suns.all(
    sun => 0 <= sun.azimuth <= 36_000 and -9_000 <= sun.altitude <= 9_000 and sun.minutes >= 0
  ) and suns.sum(sun => sun.minutes) <= 65_535
}

pub fn table_problem(suns: [Sun]) -> Problem? {
  claim (result is none) == is_valid_table(suns)

  if suns.find_where(sun => not sun.is_valid()) is some(row) { return :bad_sun(row) }

  var total = 0
  for sun in suns {
    if sun.minutes > max_minutes - total { return :too_many_minutes }
    total += sun.minutes
  }

  none
}

// The sun is above the cell's horizon in the nearest direction on each side of it.
pub spec fn is_lit(horizons: Horizons, cell: Int, sun: Sun) -> Bool {
  opaque

  require 0 <= cell < horizons.width * horizons.height

  every direction in 0..horizons.azimuths.size {
    if is_beside(horizons.azimuths, direction, sun.azimuth) {
      sun.altitude > horizons.angle(cell, direction)
    }
  }
}

// The minutes that one row of the table gives a cell.
pub spec fn credit(horizons: Horizons, cell: Int, sun: Sun) -> Int {
  if is_lit(horizons, cell, sun) { sun.minutes } else { 0 }
}

pub spec fn is_in_doubt(horizons: Horizons, cell: Int, sun: Sun) -> Bool {
  opaque

  require 0 <= cell < horizons.width * horizons.height

  sun.altitude > 0 and any direction in 0..horizons.azimuths.size {
    (is_beside(horizons.azimuths, direction, sun.azimuth) and horizons.is_marked(cell, direction))
      or (is_in_wedge(horizons.azimuths, direction, sun.azimuth)
        and horizons.is_wedge_marked(cell, direction))
  }
}

// One sun that's up, with the horizons on each side of it for a run of cells.
pub data Beam { altitude: u16, minutes: u16, is_in_wedge: Bool, before: [Packed], after: [Packed] }

pub inline fn Beam.new(
  horizons: Horizons,
  sun: Sun,
  flanks: Flanks,
  start: Size,
  end: Size,
) -> Beam {
  proved require 0 < sun.altitude <= right_angle, 0 <= sun.minutes <= max_minutes
  proved require max(flanks.before, flanks.after) < horizons.grids.size
  proved require start <= end <= horizons.width * horizons.height

  Beam {
    altitude: u16(sun.altitude),
    minutes: u16(sun.minutes),
    is_in_wedge: flanks.before != flanks.after,
    before: horizons.grids[flanks.before][start..end],
    after: horizons.grids[flanks.after][start..end],
  }
}

internal inline fn Beam.horizon(self, i: Int) -> Horizon {
  toward_sun(@before[i], @after[i], @is_in_wedge)
}

pub fn Beam.minutes_above(self, angle: u16) -> u16 {
  if @altitude > angle { @minutes } else { 0 }
}

pub simd fn add_minutes_and_marks(beam: Beam, edit minutes: [u16], edit uncertain: [u8]) {
  require beam.before.size == minutes.size, beam.after.size == minutes.size
  require uncertain.size == minutes.size
  proved require every total in minutes { total + beam.minutes <= max_minutes }

  for i in 0..minutes.size {
    horizon = beam.horizon(i)
    minutes[i] += beam.minutes_above(horizon.angle)
    uncertain[i] = if horizon.is_uncertain { 1 } else { uncertain[i] }
  }
}

pub spec fn flanks_decide(horizons: Horizons, cell: Int, sun: Sun) -> Bool {
  Flanks { before, after } = compass.flanks(horizons.azimuths, sun.azimuth)
  highest = max(horizons.angle(cell, before), horizons.angle(cell, after))
  has_mark = horizons.is_marked(cell, before)
    or horizons.is_marked(cell, after)
    or (before != after and horizons.is_wedge_marked(cell, before))
  is_lit(horizons, cell, sun) == (sun.altitude > highest)
    and is_in_doubt(horizons, cell, sun) == (sun.altitude > 0 and has_mark)
}
