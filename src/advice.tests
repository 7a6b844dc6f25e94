// Tests README.md's advice, by a caller who does just what it says. Change the two together.

import /sunhours { rank_keeping_sites }
import ./kept { SiteInUse }
import ./patches { Request }
import ./sure_patches { SurePatch }
import ./survey { Survey }
import ./terrain { Terrain }

// What a mapping tool keeps from one call to the next.
data Tool {
  width: Int,
  height: Int,
  elevations: List<i32>,
  excluded: List<u8>,
  request: Request,
  minutes: List<u16>,
  uncertain: List<u8>,
  sure: List<u16>,
}

// Makes a level map that has 60 sure minutes in every cell.
fn level_tool(width: Int, height: Int, count: Int) -> Tool {
  cells = width * height
  Tool {
    width,
    height,
    elevations: List.filled(cells, i32(0)),
    excluded: List.filled(cells, u8(0)),
    request: Request { side: 2, max_relief: 0, count },
    minutes: List.filled(cells, u16(60)),
    uncertain: List.filled(cells, u8(0)),
    sure: List.filled(cells, u16(60)),
  }
}

fn Tool.terrain(self) -> Terrain {
  Terrain { width: @width, height: @height, cell_size: 10_000, elevations: @elevations }
}

fn Tool.ranked(self, in_use: [SiteInUse]) -> List<SurePatch> {
  survey = Survey {
    terrain: @terrain(),
    minutes: @minutes,
    uncertain: @uncertain,
    excluded: @excluded,
  }

  rank_keeping_sites(survey, @request, @sure, 0, in_use)
}

fn at(x: Int, y: Int) -> SiteInUse { SiteInUse { x, y } }

fn corners(sites: [SurePatch]) -> List<SiteInUse> {
  sites.map(site => at(site.patch.x, site.patch.y))
}

// Racks stand on all these sites. This follows the advice for each one that's refused.
fn Tool.ranked_around(self, standing: [SiteInUse]) -> List<SiteInUse> {
  var in_use = copy standing
  loop {
    sites = @ranked(in_use) catch problem {
      match problem {
        :site_off_map(i) | :site_unusable(i) | :site_not_level(i) | :site_overlaps(i) => {
          in_use.remove(i)
          continue
        }
        else => fail problem
      }
    }

    return corners(sites)
  }
}

test "no new site is put on the racks of one that isn't level" {
  var tool = level_tool(6, 2, count: 1)
  tool.elevations[0] = 1
  expect tool.ranked([at(0, 0)]) fails :site_not_level(0)
  expect corners(tool.ranked([])) == [at(1, 0)]
  expect tool.ranked_around([at(0, 0)]) == [at(2, 0)]
}

test "of two sites that overlap, one is kept, and no new site is put on the other's racks" {
  tool = level_tool(6, 2, count: 2)
  expect tool.ranked([at(0, 0), at(1, 0)]) fails :site_overlaps(1)
  expect tool.ranked_around([at(0, 0), at(1, 0)]) == [at(0, 0), at(3, 0)]
}
