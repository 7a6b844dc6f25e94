import random
import /sunhours { rank_keeping_sites, rank_patches, rank_sure_patches }
import ./kept { SiteInUse }
import ./lands { Day, Land, land_of, level_land }
import ./problem { Problem }
import ./samples { Sample }
import ./sure_patches { SurePatch }
import ./terrain { missing }

// Makes level ground, two cells high, with the given sun in each column. All of it is sure.
fn strip(columns: [u16]) -> Land {
  var land = level_land(columns.size, 2)
  land.day.minutes = columns + columns
  land.day.sure = columns + columns
  land
}

const usual = Request { side: 2, max_relief: 100, count: 9 }

fn ranked(land: Land, request: Request = usual) -> List<Patch> {
  rank_patches(land.survey(), request)
}

fn ranked_columns(land: Land, request: Request = usual) -> List<Int> {
  ranked(land, request).map(patch => patch.x)
}

test "the sunniest patch comes first, and its runners-up can't overlap it" {
  land = strip([1, 2, 8, 9, 7, 3])
  expect ranked_columns(land) == [2, 4, 0]
  expect ranked(land, Request { ..usual, count: 1 })
    == [Patch { x: 2, y: 0, total_minutes: 34, relief: 0, is_uncertain: false }]
}

test "one excluded or missing cell rules a patch out" {
  var excluded = strip([1, 9, 9, 2]), holed = strip([1, 9, 9, 2])
  excluded.excluded[5] = each(1, 255)
  holed.elevations[5] = missing
  expect ranked_columns(excluded) == [2]
  expect ranked_columns(holed, Request { ..usual, max_relief: Int.max_value() }) == [2]
}

test "a patch may have just the relief that's allowed" {
  var land = strip([9, 9])
  land.elevations[3] = -100
  expect ranked(land).map(patch => patch.relief) == [100]
  land.elevations[0] = 1
  expect ranked(land) == []
}

test "a tie goes to the certain patch, then the flattest, then the first" {
  var land = strip([5, 5, 0, 5, 5, 0, 5, 5, 0, 5, 5])
  land.day.uncertain[0] = 1
  land.elevations[3] = 50
  expect ranked_columns(land) == [6, 9, 3, 0]
  expect ranked(land)[3].is_uncertain
}

test "there may be nothing to suggest" {
  expect ranked(strip([0, 0, 0])) == []
  expect ranked(strip([9, 9, 9]), Request { ..usual, side: each(3, Int.max_value()) }) == []
  expect ranked(strip([9, 9, 9]), Request { ..usual, count: 0 }) == []
}

test "a bad request or a grid of the wrong size is refused" {
  land = strip([9, 9])
  expect ranked(land, Request { ..usual, side: each(1, 0, -1) }) fails :bad_request
  expect ranked(land, Request { ..usual, max_relief: -1 }) fails :bad_request
  expect ranked(land, Request { ..usual, count: -1 }) fails :bad_request
  expect ranked(Land { ..land, width: 3 }) fails :wrong_grid_size
  expect ranked(Land { ..land, day: Day { ..land.day, minutes: [] } }) fails :wrong_grid_size
  expect ranked(Land { ..land, day: Day { ..land.day, uncertain: [] } }) fails :wrong_grid_size
  expect ranked(Land { ..land, excluded: [] }) fails :wrong_grid_size
}

fn surely_ranked(land: Land, least: Int, request: Request = usual) -> List<SurePatch> {
  rank_sure_patches(land.survey(), request, land.day.sure, least)
}

// Makes five squares with excluded columns between them. The last gets no sun.
fn five_squares() -> Land {
  minutes: List<u16> = [100, 100, 0, 70, 70, 0, 90, 90, 0, 80, 80, 0, 0, 0]
  sure: List<u16> = [0, 0, 0, 70, 70, 0, 50, 90, 0, 75, 75, 0, 0, 0]
  marks: List<u8> = [1, 1, 0, 0, 0, 0, 1, 0, 0, 1, 1, 0, 0, 0]
  paths: List<u8> = [0, 0, 1, 0, 0, 1, 0, 0, 1, 0, 0, 1, 0, 0]
  day = Day { minutes: minutes + minutes, uncertain: marks + marks, sure: sure + sure }
  Land { ..level_land(minutes.size, 2), day, excluded: paths + paths }
}

const five_flat = Request { side: 2, max_relief: 0, count: 5 }

fn flat_site(x: Int, sure_minutes: Int, total_minutes: Int, is_uncertain: Bool) -> SurePatch {
  SurePatch { patch: Patch { x, y: 0, total_minutes, relief: 0, is_uncertain }, sure_minutes }
}

// These are the five squares, by their columns.
const at_0 = flat_site(0, 0, 400, true)
const at_3 = flat_site(3, 280, 280, false)
const at_6 = flat_site(6, 280, 360, true)
const at_9 = flat_site(9, 300, 320, true)
const at_12 = flat_site(12, 0, 0, false)

test "the most sure minutes come first, and a tie goes to the sunnier patch" {
  land = five_squares()
  expect surely_ranked(land, 0, five_flat) == [at_9, at_6, at_3, at_0]
  expect ranked_columns(land, five_flat) == [0, 6, 9, 3]
}

fn columns_with(least: Int, count: Int = 5) -> List<Int> {
  surely_ranked(five_squares(), least, Request { ..five_flat, count }).map(site => site.patch.x)
}

test "one cell below the least rules a patch out, and leaves its place to another" {
  expect columns_with(1) == [9, 6, 3]
  expect columns_with(70, count: each(5, 2)) == [9, 3]
  expect columns_with(71) == [9]
  expect columns_with(each(76, 65_536, Int.max_value())) == []
}

test "a negative least or a bad sure grid is refused, as is all that the other ranking refuses" {
  land = five_squares()
  var too_sure = five_squares(), too_short = five_squares()
  too_sure.day.sure[2] = 1
  _ = too_short.day.sure.pop()
  expect surely_ranked(land, -1) fails :bad_request
  expect surely_ranked(too_short, each(0, -1)) fails :wrong_grid_size
  request = Request { ..usual, side: each(2, 3) }
  expect surely_ranked(too_sure, 0, request) fails :too_many_sure_minutes
  expect surely_ranked(too_sure, 0, Request { ..usual, side: 1 }) fails :bad_request
  expect surely_ranked(Land { ..land, excluded: [] }, 0) fails :wrong_grid_size
}

fn keeping(
  land: Land,
  corners: [(Int, Int)],
  request: Request = five_flat,
  least: Int = 0,
) -> List<SurePatch> {
  in_use = corners.map(((x, y)) => SiteInUse { x, y })
  rank_keeping_sites(land.survey(), request, land.day.sure, least, in_use)
}

fn ranked_keeping(corners: [(Int, Int)], count: Int = 5, least: Int = 0) -> List<SurePatch> {
  keeping(five_squares(), corners, Request { ..five_flat, count }, least)
}

test "with no sites in use, the list is the usual one" {
  expect ranked_keeping([]) == [at_9, at_6, at_3, at_0]
  expect ranked_keeping([], count: 2) == [at_9, at_6]
}

test "a site in use takes one of the places, and keeps its usual rank" {
  expect ranked_keeping([(3, 0)], count: 1) == [at_3]
  expect ranked_keeping([(3, 0)], count: 2) == [at_9, at_3]
  expect ranked_keeping([(3, 0)], count: 3) == [at_9, at_6, at_3]
}

test "the sites in use may be given in any order" {
  corners = each([(0, 0), (3, 0)], [(3, 0), (0, 0)])
  expect ranked_keeping(corners, count: 2) == [at_3, at_0]
  expect ranked_keeping(corners, count: 3) == [at_9, at_3, at_0]
}

test "a site in use is kept below the least, and with no sun at all" {
  expect ranked_keeping([(6, 0)], least: 70) == [at_9, at_6, at_3]
  expect ranked_keeping([(6, 0)], least: 76) == [at_6]
  expect ranked_keeping([(12, 0)], count: 2) == [at_9, at_12]
  expect ranked_keeping([(12, 0)]) == [at_9, at_6, at_3, at_0, at_12]
}

test "a site in use has its own relief, and loses a tie to a flatter one" {
  var land = level_land(2, 5)
  land.elevations[1] = 300
  land.excluded[2 * 2..3 * 2].fill(1)

  flat = Patch { x: 0, y: 3, total_minutes: 240, relief: 0, is_uncertain: false }
  new = SurePatch { patch: flat, sure_minutes: 240 }
  kept = SurePatch { patch: Patch { ..flat, y: 0, relief: 300 }, sure_minutes: 240 }
  request = Request { side: 2, max_relief: 500, count: 1 }
  expect keeping(land, [(0, 0)], request) == [kept]
  expect keeping(land, [(0, 0)], Request { ..request, count: 2 }) == [new, kept]
}

test "a better square can't overlap a site in use, and doesn't stand in another's way" {
  land = strip([1, 1, 9, 9, 8, 2])
  expect keeping(land, [(1, 0)]).map(site => site.patch.x) == [3, 1]
}

test "the first site in use that's off the map is refused" {
  expect ranked_keeping([(3, 0), (13, 0), (-1, 0)]) fails :site_off_map(1)
  corner = each((-1, 0), (3, 1), (3, -1), (Int.max_value(), 0), (0, Int.max_value()))
  expect ranked_keeping([corner]) fails :site_off_map(0)

  land = five_squares()
  too_wide = Request { ..five_flat, side: each(3, Int.max_value()) }
  expect keeping(land, [(0, 0)], too_wide) fails :site_off_map(0)
}

test "too many sites in use is a bad request, after the other refusals and before a site's" {
  expect ranked_keeping([(3, 0)], count: 0) fails :bad_request
  expect ranked_keeping([(3, 0), (13, 0)], count: 1) fails :bad_request

  var too_sure = five_squares()
  too_sure.day.sure[2] = 1
  request = Request { ..five_flat, count: each(5, 0) }
  expect keeping(too_sure, [(13, 0)], request) fails :too_many_sure_minutes
}

test "a site in use that has an excluded or missing cell, or isn't level, is refused" {
  var land = strip([9, 9, 9, 9])
  cell = each(2, 3, 6, 7)
  corners = [(0, 0), (2, 0)]
  land.elevations[cell] = 100
  expect keeping(land, corners, usual).size == 2
  land.elevations[cell] = 101
  expect keeping(land, corners, usual) fails :site_not_level(1)
  land.excluded[cell] = 1
  expect keeping(land, corners, usual) fails :site_unusable(1)
  land.excluded[cell] = 0
  land.elevations[cell] = missing
  any_relief = Request { ..usual, max_relief: Int.max_value() }
  expect keeping(land, corners, any_relief) fails :site_unusable(1)
}

test "a site in use that overlaps or repeats an earlier one is refused" {
  land = strip([9, 9, 9, 9, 9, 9])
  expect keeping(land, [(1, 0), (4, 0), (each(0..=4), 0)]) fails :site_overlaps(2)
}

test "a site that's off the map is refused before one that can't be kept" {
  expect ranked_keeping([(1, 0), (3, 0), (3, 0), (13, 0)]) fails :site_off_map(3)
  expect ranked_keeping([(3, 0), (3, 0), (1, 0)]) fails :site_overlaps(1)
  expect ranked_keeping([(3, 0), (4, 0)]) fails :site_unusable(1)
}

fn cells_of(land: Land, x: Int, y: Int, side: Int) -> List<Int> {
  List.filled_by(side * side, i => (y + i / side) * land.width + x + i % side)
}

// Returns a square's figures, or none if it isn't level or has a cell that can't be used.
fn plain_site(land: Land, x: Int, y: Int, request: Request) -> SurePatch? {
  cells = cells_of(land, x, y, request.side)
  if cells.any(c => land.excluded[c] != 0 or land.elevations[c] == missing) { return none }

  heights = cells.map(c => Int(land.elevations[c])).sorted()
  relief = u32(heights[heights.size - 1] - heights[0])
  if relief > request.max_relief { return none }

  total_minutes = cells.sum(c => Int(land.day.minutes[c]))
  is_uncertain = cells.any(c => land.day.uncertain[c] != 0)
  patch = Patch { x, y, total_minutes, relief, is_uncertain }
  SurePatch { patch, sure_minutes: cells.sum(c => Int(land.day.sure[c])) }
}

fn best_first(sites: [SurePatch]) -> List<SurePatch> {
  sites.sorted_by((SurePatch { patch, sure_minutes }) => {
    (-sure_minutes, -patch.total_minutes, Int(patch.is_uncertain), patch.relief, patch.y, patch.x)
  })
}

// The plain version looks at every cell of every square, each time that it wants another patch.
fn plainly_ranked(
  land: Land,
  request: Request,
  least: Int,
  kept: [SurePatch] = [],
) -> List<SurePatch> {
  side = request.side
  var chosen = copy kept
  while chosen.size < request.count {
    used = Set.of(chosen.flat_map(site => cells_of(land, site.patch.x, site.patch.y, side)))
    var options = List<SurePatch>()
    for y in 0..=land.elevations.size / land.width - side {
      for x in 0..=land.width - side {
        if cells_of(land, x, y, side).any(c => used.has(c) or land.day.sure[c] < least) { continue }
        site = plain_site(land, x, y, request) else continue
        if site.patch.total_minutes > 0 { options.push(site) }
      }
    }

    chosen.push(best_first(options).first() else break)
  }

  best_first(chosen)
}

// About one cell in `shade_rarity` has no sun, and the others have the most that a cell can. None
// of it is sure.
fn random_land(sample: Sample, shade_rarity: Int, edit rng: random.Rng) -> Land {
  cells = sample.width * sample.height
  day = Day {
    minutes: List.filled_by(cells, _ => u16(min(rng.below(shade_rarity), 1) * 65_535)),
    uncertain: List.filled_by(cells, _ => u8(rng.below(10) / 9)),
    sure: List.filled(cells, u16(0)),
  }

  excluded = List.filled_by(cells, _ => u8(rng.below(20) / 19))
  Land { ..land_of(sample.width, sample.elevations()), day, excluded }
}

test "each ranking is what searching every square gives" (sample: Sample) {
  var rng = random.new(u64(sample.seed) + 1)
  land = random_land(sample, 2, edit rng)
  var sunny = copy land
  sunny.day.minutes = land.day.minutes.map(minutes => max(minutes, 65_534))
  sunny.day.sure = land.day.sure.map(_ => u16(65_534 - rng.below(20) / 9))
  for side in 2..=4 {
    for max_relief in [500, 3000, Int.max_value()] {
      request = Request { side, max_relief, count: 1 + rng.below(30) }
      expect ranked(land, request) == plainly_ranked(land, request, 0).map(site => site.patch)
      expect surely_ranked(land, 0, request).map(site => site.patch) == ranked(land, request)

      least = 65_532 + rng.below(3)
      expect surely_ranked(sunny, least, request) == plainly_ranked(sunny, request, least)
    }
  }
}

test "keeping sites gives what searching the other squares does, or refuses one" (sample: Sample) {
  var rng = random.new(u64(sample.seed) + 1)
  var land = random_land(sample, 4, edit rng)
  land.day.sure = land.day.minutes.map(minutes => minutes / u16(1 + rng.below(2)))
  for side in 2..=min(4, min(sample.width, sample.height)) {
    request = Request { side, max_relief: [500, 3000, Int.max_value()][rng.below(3)], count: 30 }
    least = rng.below(2)
    expect keeping(land, [], request, least) == surely_ranked(land, least, request)

    // Each round tries one more site, and leaves it in use if it can be kept.
    var kept = List<SurePatch>(), used = Set<Int>()
    for _ in 0..8 {
      (x, y) = (rng.below(sample.width - side + 1), rng.below(sample.height - side + 1))
      corners = kept.map(site => (site.patch.x, site.patch.y)) + [(x, y)]
      wanted = Request { ..request, count: corners.size + rng.below(8) }
      ground = cells_of(land, x, y, side)
      if plain_site(land, x, y, wanted) is some(site) and not ground.any(c => used.has(c)) {
        kept.push(site)
        used.extend(ground)
        expect keeping(land, corners, wanted, least) == plainly_ranked(land, wanted, least, kept)
      } else {
        problem: Problem = if ground.any(
          c => land.excluded[c] != 0 or land.elevations[c] == missing
        ) {
          :site_unusable(kept.size)
        } else if plain_site(land, x, y, wanted) is none {
          :site_not_level(kept.size)
        } else {
          :site_overlaps(kept.size)
        }

        expect keeping(land, corners, wanted, least) fails problem
      }
    }
  }
}
