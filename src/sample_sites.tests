// Ground for the tests of the three rankings, and short ways to rank it.

import random
import /sunhours { rank_patches, rank_sure_patches }
import ./lands { Day, Land, land_of, level_land }
import ./patches { Patch, Request }
import ./samples { Sample }
import ./sure_patches { SurePatch }

// Makes level ground, two cells high, with the given sun in each column. All of it is sure.
pub fn strip(columns: [u16]) -> Land {
  var land = level_land(columns.size, 2)
  land.day.minutes = columns + columns
  land.day.sure = columns + columns
  land
}

pub const usual = Request { side: 2, max_relief: 100, count: 9 }

pub fn ranked(land: Land, request: Request = usual) -> List<Patch> {
  rank_patches(land.survey(), request)
}

pub fn ranked_columns(land: Land, request: Request = usual) -> List<Int> {
  ranked(land, request).map(patch => patch.x)
}

pub fn surely_ranked(land: Land, least: Int, request: Request = usual) -> List<SurePatch> {
  rank_sure_patches(land.survey(), request, land.day.sure, least)
}

// Makes five squares with excluded columns between them. The last gets no sun.
pub fn five_squares() -> Land {
  minutes: List<u16> = [100, 100, 0, 70, 70, 0, 90, 90, 0, 80, 80, 0, 0, 0]
  sure: List<u16> = [0, 0, 0, 70, 70, 0, 50, 90, 0, 75, 75, 0, 0, 0]
  marks: List<u8> = [1, 1, 0, 0, 0, 0, 1, 0, 0, 1, 1, 0, 0, 0]
  paths: List<u8> = [0, 0, 1, 0, 0, 1, 0, 0, 1, 0, 0, 1, 0, 0]
  day = Day { minutes: minutes + minutes, uncertain: marks + marks, sure: sure + sure }
  Land { ..level_land(minutes.size, 2), day, excluded: paths + paths }
}

pub const five_flat = Request { side: 2, max_relief: 0, count: 5 }

fn flat_site(x: Int, sure_minutes: Int, total_minutes: Int, is_uncertain: Bool) -> SurePatch {
  SurePatch { patch: Patch { x, y: 0, total_minutes, relief: 0, is_uncertain }, sure_minutes }
}

// These are the five squares, by their columns.
pub const at_0 = flat_site(0, 0, 400, true)
pub const at_3 = flat_site(3, 280, 280, false)
pub const at_6 = flat_site(6, 280, 360, true)
pub const at_9 = flat_site(9, 300, 320, true)
pub const at_12 = flat_site(12, 0, 0, false)

// About one cell in `shade_rarity` has no sun, and the others have the most that a cell can. None
// of it is sure.
pub fn random_land(sample: Sample, shade_rarity: Int, edit rng: random.Rng) -> Land {
  cells = sample.width * sample.height
  day = Day {
    minutes: List.filled_by(cells, _ => u16(min(rng.below(shade_rarity), 1) * 65_535)),
    uncertain: List.filled_by(cells, _ => u8(rng.below(10) / 9)),
    sure: List.filled(cells, u16(0)),
  }

  excluded = List.filled_by(cells, _ => u8(rng.below(20) / 19))
  Land { ..land_of(sample.width, sample.elevations()), day, excluded }
}
