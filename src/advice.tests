// Tests README.md's advice, by a caller who does just what it says. Change the two together.

import random
import /sunhours { rank_keeping_sites }
import ./compass { DirectionCount }
import ./horizons { Horizons }
import ./kept { SiteInUse }
import ./lands { Land, Totals, certain, day_of, hour, land_of, level_land }
import ./patches { Request }
import ./samples { Sample }
import ./sunlight { Sun }
import ./sure_patches { SurePatch }

// Asks for level sites of 2 x 2 cells.
fn wanting(count: Int) -> Request { Request { side: 2, max_relief: 0, count } }

fn Land.sites(self, request: Request, in_use: [SiteInUse] = []) -> List<SurePatch> {
  rank_keeping_sites(@survey(), request, @day.sure, 0, in_use)
}

fn at(x: Int, y: Int) -> SiteInUse { SiteInUse { x, y } }

fn corners(sites: [SurePatch]) -> List<SiteInUse> {
  sites.map(site => at(site.patch.x, site.patch.y))
}

fn covers(site: SiteInUse, side: Int, x: Int, y: Int) -> Bool {
  0 <= x - site.x < side and 0 <= y - site.y < side
}

// The squares on which racks stand.
data Racks { sites: List<SiteInUse>, side: Int = 2 }

fn Land.excluding(self, racks: Racks, in_use: [SiteInUse], request: Request) -> Land {
  var excluded = @excluded
  for cell in 0..excluded.size {
    (x, y) = (cell % @width, cell / @width)
    has_racks = racks.sites.any(site => covers(site, racks.side, x, y))
    is_given = in_use.any(site => covers(site, request.side, x, y))
    if has_racks and not is_given { excluded[cell] = 1 }
  }

  Land { ..self, excluded }
}

data Plan { in_use: List<SiteInUse>, added: List<SiteInUse> }

// Gives all the racks as sites in use, and follows the advice for each one that's refused.
fn Land.plan_around(self, racks: Racks, request: Request) -> Plan {
  var in_use = copy racks.sites
  loop {
    sites = @excluding(racks, in_use, request).sites(request, in_use) catch problem {
      match problem {
        :site_off_map(i) | :site_unusable(i) | :site_not_level(i) | :site_overlaps(i) => {
          in_use.remove(i)
          continue
        }
        else => fail problem
      }
    }

    return Plan { in_use, added: corners(sites).filter(site => not in_use.has(site)) }
  }
}

test "no new site is put on the racks of one that isn't level" {
  var land = level_land(6, 2)
  land.elevations[0] = 1
  racks = Racks { sites: [at(0, 0)] }
  expect land.sites(wanting(1), racks.sites) fails :site_not_level(0)
  expect corners(land.sites(wanting(1))) == [at(1, 0)]
  expect land.plan_around(racks, wanting(1)) == Plan { in_use: [], added: [at(2, 0)] }
}

test "of two sites that overlap, one is kept, and no new site is put on the other's racks" {
  land = level_land(6, 2)
  racks = Racks { sites: [at(0, 0), at(1, 0)] }
  expect land.sites(wanting(2), racks.sites) fails :site_overlaps(1)
  expect land.plan_around(racks, wanting(2)) == Plan { in_use: [at(0, 0)], added: [at(3, 0)] }
}

test "no new site is on any racks, and none in use is refused for another's" (sample: Sample) {
  var rng = random.new(u64(sample.seed) + 1)
  var land = land_of(sample.width, sample.elevations())
  land.excluded = land.excluded.map(_ => u8(rng.below(30) / 29))
  for _ in 0..10 {
    // The racks may be off the map, or have been built for a request with another side.
    (rack_side, side) = (2 + rng.below(2), 2 + rng.below(2))
    request = Request { side, max_relief: [500, 3000, Int.max_value()][rng.below(3)], count: 50 }
    standing = List.filled_by(rng.below(8), _ => {
      at(rng.below(sample.width + 1) - 1, rng.below(sample.height + 1) - 1)
    })

    plan = land.plan_around(Racks { sites: standing, side: rack_side }, request)
    for racks in standing {
      if not plan.in_use.has(racks) { expect land.sites(request, plan.in_use + [racks]) fails _ }
      for site in plan.added {
        expect [site.x - racks.x, site.y - racks.y].any(
          offset => offset >= rack_side or -offset >= side
        )
      }
    }
  }
}

type Change = elevations | sun_table | excluded_ground | request

// Repeats the calls that the advice puts between a change and the next ranking.
fn Land.catch_up(edit self, edit horizons: Horizons, suns: [Sun], change: Change) {
  match change {
    :elevations => {
      horizons = @swept()
      @day = day_of(horizons, suns)
    }
    :sun_table => @day = day_of(horizons, suns)
    :excluded_ground | :request => {}
  }
}

test "a site that corrected elevations put in the shade is no longer suggested" {
  var land = level_land(2, 12)
  var horizons = land.swept()
  land.day = day_of(horizons, hour(18_000))

  land.elevations[11 * 2..].fill(100_000)
  stale = land.sites(wanting(9))
  expect corners(stale)[0] == at(0, 0) and stale[0].sure_minutes == 240

  land.catch_up(edit horizons, hour(18_000), :elevations)
  expect land.day.minutes[0] == 0
  expect land.sites(wanting(9)) == []
}

type Changes = List<Change> where it.size <= 8

test "the advice after any changes gives the list that starting over does" (
  sample: Sample,
  changes: Changes,
) {
  var rng = random.new(sample.seed)
  var land = level_land(sample.width, sample.height), suns = hour(18_000), request = wanting(9)
  var horizons = land.swept()
  land.day = day_of(horizons, suns)
  for change in changes {
    cell = rng.below(sample.width * sample.height)
    match change {
      :elevations => land.elevations[cell] = sample.elevations()[cell]
      :sun_table => suns.push(Sun { azimuth: rng.below(36_001), altitude: 2000, minutes: 5 })
      :excluded_ground => land.excluded[cell] = 1 - land.excluded[cell]
      :request => request = Request { side: 2 + rng.below(2), max_relief: 500, count: 5 }
    }

    land.catch_up(edit horizons, suns, change)
    fresh = Land { ..land, day: day_of(land.swept(), suns) }
    expect land.sites(request) == fresh.sites(request)
  }
}

// The fewest directions that the advice allows for choosing sites.
const fewest_directions = 64

// Returns the minutes, the sure minutes and the mark in the middle of a 3 x 3 plane, which rises by
// that many millimeters for each column and row.
fn on_plane(per_column: i16, per_row: i16, suns: [Sun], directions: Int) -> Totals {
  elevations = List.filled_by(9, cell => i32(cell % 3 * per_column + cell / 3 * per_row))
  land_of(3, elevations, directions: directions).day_at(1, 1, suns)
}

test "a sun behind a plain slope is sure with 8 directions, but not with as many as are advised" {
  // The ground rises at 47.12° that way.
  suns = [Sun { azimuth: 15_820, altitude: 4600, minutes: 60 }]
  expect on_plane(4000, 10_000, suns, 8) == certain(60)
  expect on_plane(4000, 10_000, suns, each(16, fewest_directions)) == certain(0)
}

test "with the advised directions, no sun counts from over 0.06° behind any plane" (
  per_column: i16,
  per_row: i16,
  count: DirectionCount,
) {
  suns = List.filled_by(360, degrees => {
    toward = F64(degrees).to_radians()
    slope = (F64(per_column) * toward.sin() - F64(per_row) * toward.cos()) / 10_000.0
    skyline = (slope.atan().to_degrees() * 100.0).floor().to_int() else panic("it's finite")
    Sun { azimuth: 100 * degrees, altitude: skyline - 6, minutes: 1 }
  })

  expect on_plane(per_column, per_row, suns, max(count, fewest_directions)) == certain(0)
}
