// Tests README.md's advice, by a caller who does just what it says. Change the two together.

import random
import /sunhours { fill_sunlight, fill_sure_minutes, rank_keeping_sites }
import ./compass { DirectionCount }
import ./horizons { Horizons }
import ./kept { SiteInUse }
import ./patches { Request }
import ./samples { Sample }
import ./sunlight { Sun }
import ./sure_patches { SurePatch }
import ./survey { Survey }
import ./terrain { Terrain }

// What a mapping tool keeps from one call to the next.
data Tool {
  width: Int,
  height: Int,
  elevations: List<i32>,
  excluded: List<u8>,
  request: Request,
  rack_side: Int = 2,
  suns: List<Sun> = [],
  minutes: List<u16>,
  uncertain: List<u8>,
  sure: List<u16>,
}

// Makes a level map that has 60 sure minutes in every cell.
fn level_tool(width: Int, height: Int, count: Int) -> Tool {
  cells = width * height
  Tool {
    width,
    height,
    elevations: List.filled(cells, i32(0)),
    excluded: List.filled(cells, u8(0)),
    request: Request { side: 2, max_relief: 0, count },
    minutes: List.filled(cells, u16(60)),
    uncertain: List.filled(cells, u8(0)),
    sure: List.filled(cells, u16(60)),
  }
}

fn Tool.terrain(self) -> Terrain {
  Terrain { width: @width, height: @height, cell_size: 10_000, elevations: @elevations }
}

fn Tool.ranked(self, in_use: [SiteInUse]) -> List<SurePatch> {
  survey = Survey {
    terrain: @terrain(),
    minutes: @minutes,
    uncertain: @uncertain,
    excluded: @excluded,
  }

  rank_keeping_sites(survey, @request, @sure, 0, in_use)
}

fn at(x: Int, y: Int) -> SiteInUse { SiteInUse { x, y } }

fn corners(sites: [SurePatch]) -> List<SiteInUse> {
  sites.map(site => at(site.patch.x, site.patch.y))
}

fn covers(site: SiteInUse, side: Int, x: Int, y: Int) -> Bool {
  0 <= x - site.x < side and 0 <= y - site.y < side
}

fn Tool.excluding_racks(self, standing: [SiteInUse], in_use: [SiteInUse]) -> Tool {
  var excluded = @excluded
  for cell in 0..excluded.size {
    (x, y) = (cell % @width, cell / @width)
    has_racks = standing.any(site => covers(site, @rack_side, x, y))
    is_given = in_use.any(site => covers(site, @request.side, x, y))
    if has_racks and not is_given { excluded[cell] = 1 }
  }

  Tool { ..self, excluded }
}

data Plan { in_use: List<SiteInUse>, added: List<SiteInUse> }

// Racks stand on all these sites. This follows the advice for each one that's refused.
fn Tool.ranked_around(self, standing: [SiteInUse]) -> Plan {
  var in_use = copy standing
  loop {
    sites = @excluding_racks(standing, in_use).ranked(in_use) catch problem {
      match problem {
        :site_off_map(i) | :site_unusable(i) | :site_not_level(i) | :site_overlaps(i) => {
          in_use.remove(i)
          continue
        }
        else => fail problem
      }
    }

    return Plan { in_use, added: corners(sites).filter(site => not in_use.has(site)) }
  }
}

test "no new site is put on the racks of one that isn't level" {
  var tool = level_tool(6, 2, count: 1)
  tool.elevations[0] = 1
  expect tool.ranked([at(0, 0)]) fails :site_not_level(0)
  expect corners(tool.ranked([])) == [at(1, 0)]
  expect tool.ranked_around([at(0, 0)]) == Plan { in_use: [], added: [at(2, 0)] }
}

test "of two sites that overlap, one is kept, and no new site is put on the other's racks" {
  tool = level_tool(6, 2, count: 2)
  expect tool.ranked([at(0, 0), at(1, 0)]) fails :site_overlaps(1)
  expect tool.ranked_around([at(0, 0), at(1, 0)]) == Plan { in_use: [at(0, 0)], added: [at(3, 0)] }
}

test "no new site is on any racks, and none in use is refused for another's" (sample: Sample) {
  var rng = random.new(u64(sample.seed) + 1)
  var tool = level_tool(sample.width, sample.height, count: 50)
  tool.elevations = sample.elevations()
  tool.excluded = tool.excluded.map(_ => u8(rng.below(30) / 29))
  for _ in 0..10 {
    // The racks may be off the map, or have been built for a request with another side.
    tool.rack_side = 2 + rng.below(2)
    tool.request.side = 2 + rng.below(2)
    tool.request.max_relief = [500, 3000, Int.max_value()][rng.below(3)]
    standing = List.filled_by(rng.below(8), _ => {
      at(rng.below(sample.width + 1) - 1, rng.below(sample.height + 1) - 1)
    })

    plan = tool.ranked_around(standing)
    for racks in standing {
      if not plan.in_use.has(racks) { expect tool.ranked(plan.in_use + [racks]) fails _ }
      for site in plan.added {
        expect [site.x - racks.x, site.y - racks.y].any(
          offset => offset >= tool.rack_side or -offset >= tool.request.side
        )
      }
    }
  }
}

fn Tool.swept(self, directions: Int = 8) -> Horizons { Horizons.new(@terrain(), directions, 0) }

fn Tool.fill_grids(edit self, horizons: Horizons) {
  fill_sunlight(horizons, @suns, edit @minutes, edit @uncertain)
  fill_sure_minutes(horizons, @suns, edit @sure)
}

type Change = elevations | sun_table | excluded_ground | request

// Repeats the calls that the advice puts between a change and the next ranking.
fn Tool.catch_up(edit self, edit horizons: Horizons, change: Change) {
  match change {
    :elevations => {
      horizons = @swept()
      @fill_grids(horizons)
    }
    :sun_table => @fill_grids(horizons)
    :excluded_ground | :request => {}
  }
}

test "a site that corrected elevations put in the shade is no longer suggested" {
  var tool = level_tool(2, 12, count: 9)
  tool.suns = [Sun { azimuth: 18_000, altitude: 3000, minutes: 60 }]
  var horizons = tool.swept()
  tool.fill_grids(horizons)

  tool.elevations[11 * 2..].fill(100_000)
  stale = tool.ranked([])
  expect corners(stale)[0] == at(0, 0) and stale[0].sure_minutes == 240

  tool.catch_up(edit horizons, :elevations)
  expect tool.minutes[0] == 0
  expect tool.ranked([]) == []
}

type Changes = List<Change> where it.size <= 8

test "after any changes, the list is what starting over gives" (sample: Sample, changes: Changes) {
  var rng = random.new(sample.seed)
  var tool = level_tool(sample.width, sample.height, count: 9)
  tool.suns = [Sun { azimuth: 18_000, altitude: 3000, minutes: 60 }]
  var horizons = tool.swept()
  tool.fill_grids(horizons)
  for change in changes {
    cell = rng.below(sample.width * sample.height)
    match change {
      :elevations => tool.elevations[cell] = sample.elevations()[cell]
      :sun_table => tool.suns.push(Sun { azimuth: rng.below(36_001), altitude: 2000, minutes: 5 })
      :excluded_ground => tool.excluded[cell] = 1 - tool.excluded[cell]
      :request => tool.request = Request { side: 2 + rng.below(2), max_relief: 500, count: 5 }
    }

    tool.catch_up(edit horizons, change)
    var fresh = copy tool
    fresh.fill_grids(tool.swept())
    expect tool.ranked([]) == fresh.ranked([])
  }
}

// The fewest directions that the advice allows for choosing sites.
const fewest_directions = 64

// Returns the minutes, the sure minutes and the mark in the middle of a 3 x 3 plane, which rises by
// that many millimeters for each column and row.
fn on_plane(per_column: i16, per_row: i16, suns: [Sun], directions: Int) -> (u16, u16, u8) {
  var tool = level_tool(3, 3, count: 1)
  tool.elevations = List.filled_by(9, cell => i32(cell % 3 * per_column + cell / 3 * per_row))
  tool.suns = suns
  tool.fill_grids(tool.swept(directions))
  (tool.minutes[4], tool.sure[4], tool.uncertain[4])
}

test "a sun behind a plain slope is sure with 8 directions, but not with as many as are advised" {
  // The ground rises at 47.12° that way.
  suns = [Sun { azimuth: 15_820, altitude: 4600, minutes: 60 }]
  expect on_plane(4000, 10_000, suns, 8) == (60, 60, 0)
  expect on_plane(4000, 10_000, suns, each(16, fewest_directions)) == (0, 0, 0)
}

test "with as many as are advised, no sun counts from over 0.06° behind any plane" (
  per_column: i16,
  per_row: i16,
  count: DirectionCount,
) {
  suns = List.filled_by(360, degrees => {
    toward = F64(degrees).to_radians()
    slope = (F64(per_column) * toward.sin() - F64(per_row) * toward.cos()) / 10_000.0
    skyline = (slope.atan().to_degrees() * 100.0).floor().to_int() else panic("it's finite")
    Sun { azimuth: 100 * degrees, altitude: skyline - 6, minutes: 1 }
  })

  expect on_plane(per_column, per_row, suns, max(count, fewest_directions)) == (0, 0, 0)
}
