// A map that owns its grids, and makes the library's calls on them as a mapping tool would. The
// tests of several modules share it.

import /sunhours { fill_sunlight, fill_sure_minutes }
import ./horizons { Horizons }
import ./sunlight { Sun }
import ./survey { Survey }
import ./terrain { Terrain, missing }

pub data Day { minutes: List<u16>, uncertain: List<u8>, sure: List<u16> }

// The grids start out with leftovers in them, as a C caller's may.
pub fn day_of(horizons: Horizons, suns: [Sun]) -> Day {
  cells = horizons.width * horizons.height
  leftovers = List.filled(cells, u16(777))
  var day = Day { minutes: leftovers, uncertain: List.filled(cells, u8(77)), sure: leftovers }
  fill_sunlight(horizons, suns, edit day.minutes, edit day.uncertain)
  fill_sure_minutes(horizons, suns, edit day.sure)
  day
}

// What a day gives one cell.
pub data Totals { minutes: Int, sure: Int, mark: Int }

pub fn marked(minutes: Int, sure: Int) -> Totals { Totals { minutes, sure, mark: 1 } }
pub fn certain(minutes: Int) -> Totals { Totals { minutes, sure: minutes, mark: 0 } }

pub fn Day.at(self, cell: Int) -> Totals {
  Totals { minutes: @minutes[cell], sure: @sure[cell], mark: @uncertain[cell] }
}

// A table that has an hour of one sun.
pub fn hour(azimuth: Int, altitude: Int = 3000) -> List<Sun> {
  [Sun { azimuth, altitude, minutes: 60 }]
}

pub data Land {
  width: Int,
  elevations: List<i32>,
  excluded: List<u8>,
  day: Day,
  cell_size: Int,
  directions: Int,
  margin: Int = 0,
  ceiling: i32? = none,
}

// Nothing is excluded, and each cell has 60 sure minutes until the land is given another day.
pub fn land_of(
  width: Int,
  elevations: [i32],
  cell_size: Int = 10_000,
  directions: Int = 8,
) -> Land {
  (minutes, zeros) = (elevations.map(_ => u16(60)), elevations.map(_ => u8(0)))
  day = Day { minutes, uncertain: zeros, sure: minutes }
  Land { width, elevations, excluded: zeros, day, cell_size, directions }
}

// The holes are given by column and row.
pub fn level_land(width: Int, height: Int, holes: [(Int, Int)] = [], directions: Int = 8) -> Land {
  var elevations = List.filled(width * height, i32(0))
  for (x, y) in holes { elevations[y * width + x] = missing }
  land_of(width, elevations, directions: directions)
}

pub fn Land.under(self, ceiling: i32) -> Land { Land { ..self, ceiling } }

pub fn Land.terrain(self) -> Terrain {
  height = @elevations.size / @width
  Terrain { width: @width, height, cell_size: @cell_size, elevations: @elevations }
}

pub fn Land.swept(self) -> Horizons {
  ceiling = @ceiling else return Horizons.new(@terrain(), @directions, @margin)
  Horizons.with_ceiling(@terrain(), @directions, @margin, ceiling)
}

pub fn Land.day_at(self, x: Int, y: Int, suns: [Sun]) -> Totals {
  day_of(@swept(), suns).at(y * @width + x)
}

pub fn Land.survey(self) -> Survey {
  Survey {
    terrain: @terrain(),
    minutes: @day.minutes,
    uncertain: @day.uncertain,
    excluded: @excluded,
  }
}
