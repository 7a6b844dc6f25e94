// Totals the minutes of each cell's sunlight that unknown ground can't take away.

import parallel
import ./compass
import ./horizons { Horizons }
import ./sunlight { Sun, is_in_doubt, is_lit, is_valid_table, max_minutes, tile_size }
import ./sweep { Packed }

// The sure minutes that one row of the table gives a cell.
pub spec fn sure_credit(horizons: Horizons, cell: Int, sun: Sun) -> Int {
  if is_lit(horizons, cell, sun) and not is_in_doubt(horizons, cell, sun) { sun.minutes } else { 0 }
}

pub fn fill(horizons: Horizons, suns: [Sun], edit minutes: [u16]) {
  proved require is_valid_table(suns), minutes.size == horizons.width * horizons.height

  parallel.each_index(minutes.size.ceil_div(tile_size), tile => {
    fill_tile(horizons, suns, tile * tile_size, edit minutes.chunk_up_to(tile, tile_size))
  })
}

fn fill_tile(horizons: Horizons, suns: [Sun], start: Size, edit minutes: [u16]) {
  proved require is_valid_table(suns), start + minutes.size <= horizons.width * horizons.height
  claim every i, total in minutes {
    total == suns.sum(sun => sure_credit(horizons, start + i, sun))
  }

  minutes.fill(0)
  end = start + minutes.size
  for sun in suns {
    if sun.altitude <= 0 { continue }

    flanks = compass.flanks(horizons.azimuths, sun.azimuth)
    before = horizons.grids[flanks.before][start..end]
    after = horizons.grids[flanks.after][start..end]
    is_between = flanks.before != flanks.after
    add_sun(u16(sun.altitude), u16(sun.minutes), is_between, before, after, edit minutes)
  }
}

simd fn add_sun(
  altitude: u16,
  duration: u16,
  is_between: Bool,
  before: [Packed],
  after: [Packed],
  edit minutes: [u16],
) {
  require before.size == minutes.size, after.size == minutes.size
  proved require every total in minutes { total + duration <= max_minutes }

  for i in 0..minutes.size {
    horizon = sweep.merged(before[i], after[i], is_between)
    minutes[i] += if altitude > horizon.angle and not horizon.is_uncertain { duration } else { 0 }
  }
}
