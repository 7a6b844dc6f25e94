// Says which of a cell's minutes unknown ground can't take away.

import ./angles { right_angle }
import ./compass { Flanks, is_in_wedge }
import ./day { tile_size }
import ./horizons { Horizons }
import ./sunlight { Beam, Sun, is_in_doubt, is_lit, max_minutes }

// There's a ceiling, and the sun is above the cell's angle to it, on the line or in the wedge where
// the sun stands.
pub spec fn clears_ceiling(horizons: Horizons, cell: Int, sun: Sun) -> Bool {
  opaque

  require 0 <= cell < horizons.width * horizons.height

  any direction, angles in horizons.ceilings {
    (horizons.azimuths[direction] == sun.azimuth.floor_mod(36_000)
        and sun.altitude > angles.on_line[cell])
      or (is_in_wedge(horizons.azimuths, direction, sun.azimuth)
        and sun.altitude > angles.in_wedge[cell])
  }
}

pub spec fn is_sure(horizons: Horizons, cell: Int, sun: Sun) -> Bool {
  is_lit(horizons, cell, sun)
    and (not is_in_doubt(horizons, cell, sun) or clears_ceiling(horizons, cell, sun))
}

// The sure minutes that one row of the table gives a cell.
pub spec fn sure_credit(horizons: Horizons, cell: Int, sun: Sun) -> Int {
  if is_sure(horizons, cell, sun) { sun.minutes } else { 0 }
}

// With no ceiling, unknown ground could reach overhead from every cell of a tile.
const no_ceiling = [u16(right_angle); tile_size]

pub fn ceiling_toward(horizons: Horizons, flanks: Flanks, start: Size, end: Size) -> [u16] {
  proved require start <= end <= horizons.width * horizons.height, end - start <= tile_size

  angles = horizons.ceilings.get(flanks.before) else return no_ceiling[..end - start]
  if flanks.before == flanks.after {
    angles.on_line[start..end]
  } else {
    angles.in_wedge[start..end]
  }
}

// Where a horizon is uncertain, the sun has to clear the ceiling too. That's all that sets sure
// minutes apart. This loop is kept apart from `add_minutes_and_marks`, since one for both would
// read a ceiling and write a mark for every cell and sun, whichever was wanted.
pub simd fn add_sure_minutes(beam: Beam, ceiling: [u16], edit minutes: [u16]) {
  require beam.before.size == minutes.size, beam.after.size == minutes.size
  require ceiling.size == minutes.size
  proved require every total in minutes { total + beam.minutes <= max_minutes }

  for i in 0..minutes.size {
    horizon = beam.horizon(i)
    highest = if horizon.is_uncertain { max(horizon.angle, ceiling[i]) } else { horizon.angle }
    minutes[i] += beam.minutes_above(highest)
  }
}

pub spec fn flanks_pick_ceiling(horizons: Horizons, cell: Int, sun: Sun) -> Bool {
  Flanks { before, after } = compass.flanks(horizons.azimuths, sun.azimuth)
  clears_ceiling(horizons, cell, sun)
    == (horizons.ceilings.get(before) is some(angles)
      and sun.altitude > if before == after { angles.on_line[cell] } else { angles.in_wedge[cell] })
}
