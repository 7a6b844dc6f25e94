// Totals the minutes of each cell's sunlight that unknown ground can't take away.

import parallel
import ./angles { right_angle }
import ./compass { Flanks, is_in_wedge }
import ./horizons { Horizons }
import ./packing { Packed }
import ./sunlight { Sun, is_in_doubt, is_lit, is_valid_table, max_minutes, tile_size }

// There's a ceiling, and the sun is above the cell's angle to it, on the line or in the wedge where
// the sun stands.
pub spec fn clears_ceiling(horizons: Horizons, cell: Int, sun: Sun) -> Bool {
  opaque

  require 0 <= cell < horizons.width * horizons.height

  any direction, angles in horizons.ceilings {
    (horizons.azimuths[direction] == sun.azimuth.floor_mod(36_000)
        and sun.altitude > angles.on_line[cell])
      or (is_in_wedge(horizons.azimuths, direction, sun.azimuth)
        and sun.altitude > angles.in_wedge[cell])
  }
}

pub spec fn is_sure(horizons: Horizons, cell: Int, sun: Sun) -> Bool {
  is_lit(horizons, cell, sun)
    and (not is_in_doubt(horizons, cell, sun) or clears_ceiling(horizons, cell, sun))
}

// The sure minutes that one row of the table gives a cell.
pub spec fn sure_credit(horizons: Horizons, cell: Int, sun: Sun) -> Int {
  if is_sure(horizons, cell, sun) { sun.minutes } else { 0 }
}

pub fn fill(horizons: Horizons, suns: [Sun], edit minutes: [u16]) {
  proved require is_valid_table(suns), minutes.size == horizons.width * horizons.height

  parallel.each_index(minutes.size.ceil_div(tile_size), tile => {
    fill_tile(horizons, suns, tile * tile_size, edit minutes.chunk_up_to(tile, tile_size))
  })
}

fn fill_tile(horizons: Horizons, suns: [Sun], start: Size, edit minutes: [u16]) {
  proved require is_valid_table(suns), start + minutes.size <= horizons.width * horizons.height
  proved require minutes.size <= tile_size
  claim every i, total in minutes {
    total == suns.sum(sun => sure_credit(horizons, start + i, sun))
  }

  minutes.fill(0)
  end = start + minutes.size
  for row, sun in suns {
    // The totals are right for the rows so far.
    invariant every i, total in minutes {
      total == suns[..row].sum(each => sure_credit(horizons, start + i, each))
    }

    invariant every total in minutes { total <= suns[..row].sum(each => each.minutes) }

    prove every i in 0..minutes.size {
      sunlight.flanks_decide(horizons, start + i, sun)
        and flanks_pick_ceiling(horizons, start + i, sun)
    } by {
      only_one_ceiling_matters(horizons, start + i, sun)
    }

    if sun.altitude <= 0 { continue }

    flanks = compass.flanks(horizons.azimuths, sun.azimuth)
    before = horizons.grids[flanks.before][start..end]
    after = horizons.grids[flanks.after][start..end]
    is_between = flanks.before != flanks.after
    ceiling = ceiling_toward(horizons, flanks, start, end)
    add_sun(u16(sun.altitude), u16(sun.minutes), is_between, before, after, ceiling, edit minutes)
  }
}

spec fn flanks_pick_ceiling(horizons: Horizons, cell: Int, sun: Sun) -> Bool {
  Flanks { before, after } = compass.flanks(horizons.azimuths, sun.azimuth)
  clears_ceiling(horizons, cell, sun)
    == (horizons.ceilings.get(before) is some(angles)
      and sun.altitude > if before == after { angles.on_line[cell] } else { angles.in_wedge[cell] })
}

proof fn only_one_ceiling_matters(horizons: Horizons, cell: Int, sun: Sun) {
  require 0 <= cell < horizons.width * horizons.height
  claim flanks_pick_ceiling(horizons, cell, sun)
}

// With no ceiling, unknown ground could reach overhead from every cell of a tile.
const no_ceiling = [u16(right_angle); tile_size]

fn ceiling_toward(horizons: Horizons, flanks: Flanks, start: Size, end: Size) -> [u16] {
  proved require start <= end <= horizons.width * horizons.height, end - start <= tile_size

  angles = horizons.ceilings.get(flanks.before) else return no_ceiling[..end - start]
  if flanks.before == flanks.after {
    angles.on_line[start..end]
  } else {
    angles.in_wedge[start..end]
  }
}

simd fn add_sun(
  altitude: u16,
  duration: u16,
  is_between: Bool,
  before: [Packed],
  after: [Packed],
  ceiling: [u16],
  edit minutes: [u16],
) {
  require before.size == minutes.size, after.size == minutes.size, ceiling.size == minutes.size
  proved require every total in minutes { total + duration <= max_minutes }

  for i in 0..minutes.size {
    horizon = packing.toward_sun(before[i], after[i], is_between)
    highest = if horizon.is_uncertain { max(horizon.angle, ceiling[i]) } else { horizon.angle }
    minutes[i] += if altitude > highest { duration } else { 0 }
  }
}
