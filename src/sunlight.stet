// Totals each cell's direct sunlight, from its horizons and a table of sun positions.

import parallel
import ./angles { full_turn, right_angle }
import ./compass { is_beside, is_in_wedge }
import ./horizons { Horizons }
import ./packing { Packed }
import ./problem { Problem }

// The most that a cell of the minutes grid can hold.
export const max_minutes = 65_535

// One row of the sun table. The rows may be in any order.
pub data Sun {
  // In hundredths of a degree clockwise from the grid's north, from 0 to 36,000.
  azimuth: Int,
  // In hundredths of a degree above level, from -9,000 to 9,000.
  altitude: Int,
  // How much of the day this position stands for.
  minutes: Int,
}

fn Sun.is_valid(self) -> Bool {
  0 <= @azimuth <= full_turn and -right_angle <= @altitude <= right_angle and @minutes >= 0
}

pub spec fn is_valid_table(suns: [Sun]) -> Bool {
  suns.all(
    sun => 0 <= sun.azimuth <= 36_000 and -9_000 <= sun.altitude <= 9_000 and sun.minutes >= 0
  ) and suns.sum(sun => sun.minutes) <= 65_535
}

pub fn table_problem(suns: [Sun]) -> Problem? {
  claim (result is none) == is_valid_table(suns)

  if suns.find_where(sun => not sun.is_valid()) is some(row) { return :bad_sun(row) }

  var total = 0
  for sun in suns {
    if sun.minutes > max_minutes - total { return :too_many_minutes }
    total += sun.minutes
  }

  none
}

// The sun is above the cell's horizon in the nearest direction on each side of it.
pub spec fn is_lit(horizons: Horizons, cell: Int, sun: Sun) -> Bool {
  opaque

  require 0 <= cell < horizons.width * horizons.height

  every direction in 0..horizons.azimuths.size {
    if is_beside(horizons.azimuths, direction, sun.azimuth) {
      sun.altitude > horizons.angle(cell, direction)
    }
  }
}

// The minutes that one row of the table gives a cell.
pub spec fn credit(horizons: Horizons, cell: Int, sun: Sun) -> Int {
  if is_lit(horizons, cell, sun) { sun.minutes } else { 0 }
}

pub spec fn is_in_doubt(horizons: Horizons, cell: Int, sun: Sun) -> Bool {
  opaque

  require 0 <= cell < horizons.width * horizons.height

  sun.altitude > 0 and any direction in 0..horizons.azimuths.size {
    (is_beside(horizons.azimuths, direction, sun.azimuth) and horizons.is_marked(cell, direction))
      or (is_in_wedge(horizons.azimuths, direction, sun.azimuth)
        and horizons.is_wedge_marked(cell, direction))
  }
}

// The whole table is applied to this many cells at a time, so that they stay in the cache.
pub const tile_size = 4096

pub fn fill(horizons: Horizons, suns: [Sun], edit minutes: [u16], edit uncertain: [u8]) {
  proved require is_valid_table(suns), uncertain.size == minutes.size
  proved require minutes.size == horizons.width * horizons.height

  parallel.each_index(minutes.size.ceil_div(tile_size), tile => {
    fill_tile(
      horizons,
      suns,
      tile * tile_size,
      edit minutes.chunk_up_to(tile, tile_size),
      edit uncertain.chunk_up_to(tile, tile_size),
    )
  })
}

fn fill_tile(
  horizons: Horizons,
  suns: [Sun],
  start: Size,
  edit minutes: [u16],
  edit uncertain: [u8],
) {
  proved require is_valid_table(suns), uncertain.size == minutes.size
  proved require start + minutes.size <= horizons.width * horizons.height
  claim every i, total in minutes { total == suns.sum(sun => credit(horizons, start + i, sun)) }
  claim every i, mark in uncertain {
    mark == Int(suns.any(sun => is_in_doubt(horizons, start + i, sun)))
  }

  minutes.fill(0)
  uncertain.fill(0)
  end = start + minutes.size
  for row, sun in suns {
    // The totals are right for the rows so far.
    invariant every i, total in minutes {
      total == suns[..row].sum(each => credit(horizons, start + i, each))
    }

    invariant every total in minutes { total <= suns[..row].sum(each => each.minutes) }
    invariant every i, mark in uncertain {
      mark == Int(suns[..row].any(each => is_in_doubt(horizons, start + i, each)))
    }

    prove every i in 0..minutes.size { flanks_decide(horizons, start + i, sun) } by {
      only_flanks_matter(horizons, start + i, sun)
    }

    if sun.altitude <= 0 { continue }

    flanks = compass.flanks(horizons.azimuths, sun.azimuth)
    before = horizons.grids[flanks.before][start..end]
    after = horizons.grids[flanks.after][start..end]
    is_between = flanks.before != flanks.after
    add_sun(
      u16(sun.altitude),
      u16(sun.minutes),
      is_between,
      before,
      after,
      edit minutes,
      edit uncertain,
    )
  }
}

pub spec fn flanks_decide(horizons: Horizons, cell: Int, sun: Sun) -> Bool {
  compass.Flanks { before, after } = compass.flanks(horizons.azimuths, sun.azimuth)
  highest = max(horizons.angle(cell, before), horizons.angle(cell, after))
  has_mark = horizons.is_marked(cell, before)
    or horizons.is_marked(cell, after)
    or (before != after and horizons.is_wedge_marked(cell, before))
  is_lit(horizons, cell, sun) == (sun.altitude > highest)
    and is_in_doubt(horizons, cell, sun) == (sun.altitude > 0 and has_mark)
}

proof fn only_flanks_matter(horizons: Horizons, cell: Int, sun: Sun) {
  require 0 <= cell < horizons.width * horizons.height
  claim flanks_decide(horizons, cell, sun)
}

simd fn add_sun(
  altitude: u16,
  duration: u16,
  is_between: Bool,
  before: [Packed],
  after: [Packed],
  edit minutes: [u16],
  edit uncertain: [u8],
) {
  require before.size == minutes.size, after.size == minutes.size, uncertain.size == minutes.size
  proved require every total in minutes { total + duration <= max_minutes }

  for i in 0..minutes.size {
    horizon = packing.toward_sun(before[i], after[i], is_between)
    minutes[i] += if altitude > horizon.angle { duration } else { 0 }
    uncertain[i] = if horizon.is_uncertain { 1 } else { uncertain[i] }
  }
}
