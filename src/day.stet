// Totals a table of sun positions over a map, for its minutes or for its sure minutes.

import parallel
import ./compass
import ./horizons { Horizons }
import ./sunlight { Beam, Sun, add_minutes_and_marks, credit, is_in_doubt, is_valid_table }
import ./sure { add_sure_minutes, ceiling_toward, sure_credit }

// What's to be totaled. Sure minutes have no marks, so their grid of marks is empty.
pub type Tally = minutes_and_marks | sure_minutes

spec fn Tally.credit(self, horizons: Horizons, cell: Int, sun: Sun) -> Int {
  match self {
    :minutes_and_marks => credit(horizons, cell, sun)
    :sure_minutes => sure_credit(horizons, cell, sun)
  }
}

// How many marks go with that many cells.
spec fn Tally.marks_for(self, cells: Int) -> Int {
  match self {
    :minutes_and_marks => cells
    :sure_minutes => 0
  }
}

// The whole table is applied to this many cells at a time, so that they stay in the cache.
pub const tile_size = 4096

pub fn fill(
  tally: Tally,
  horizons: Horizons,
  suns: [Sun],
  edit minutes: [u16],
  edit uncertain: [u8],
) {
  proved require is_valid_table(suns), uncertain.size == tally.marks_for(minutes.size)
  proved require minutes.size == horizons.width * horizons.height

  parallel.each_index(minutes.size.ceil_div(tile_size), tile => {
    var no_marks = List<u8>()
    edit totals = minutes.chunk_up_to(tile, tile_size)
    edit marks = if tally is :sure_minutes {
      no_marks[..]
    } else {
      uncertain.chunk_up_to(tile, tile_size)
    }

    fill_tile(tally, horizons, suns, tile * tile_size, edit totals, edit marks)
  })
}

fn fill_tile(
  tally: Tally,
  horizons: Horizons,
  suns: [Sun],
  start: Size,
  edit minutes: [u16],
  edit uncertain: [u8],
) {
  proved require is_valid_table(suns), uncertain.size == tally.marks_for(minutes.size)
  proved require minutes.size <= tile_size, start + minutes.size <= horizons.width * horizons.height
  claim every i, total in minutes {
    total == suns.sum(sun => tally.credit(horizons, start + i, sun))
  }

  claim every i, mark in uncertain {
    mark == Int(suns.any(sun => is_in_doubt(horizons, start + i, sun)))
  }

  minutes.fill(0)
  uncertain.fill(0)
  end = start + minutes.size
  for row, sun in suns {
    // The totals are right for the rows so far.
    invariant every i, total in minutes {
      total == suns[..row].sum(each => tally.credit(horizons, start + i, each))
    }

    invariant every total in minutes { total <= suns[..row].sum(each => each.minutes) }

    // So are the marks.
    invariant every i, mark in uncertain {
      mark == Int(suns[..row].any(each => is_in_doubt(horizons, start + i, each)))
    }

    // Of all the directions, only the two beside the sun matter.
    prove every i in 0..minutes.size {
      sunlight.flanks_decide(horizons, start + i, sun)
        and sure.flanks_pick_ceiling(horizons, start + i, sun)
    }

    if sun.altitude <= 0 { continue }

    flanks = compass.flanks(horizons.azimuths, sun.azimuth)
    beam = Beam.new(horizons, sun, flanks, start, end)
    match tally {
      :minutes_and_marks => add_minutes_and_marks(beam, edit minutes, edit uncertain)
      :sure_minutes =>
        add_sure_minutes(beam, ceiling_toward(horizons, flanks, start, end), edit minutes)
    }
  }
}
