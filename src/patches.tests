import random
import /sunhours { rank_keeping_sites, rank_patches, rank_sure_patches }
import ./kept { SiteInUse }
import ./problem { Problem }
import ./samples { Sample, terrain_of }
import ./sure_patches { SurePatch }
import ./terrain { missing }

// A map that owns its grids, so that a test can change them.
data Field {
  width: Int,
  elevations: List<i32>,
  minutes: List<u16>,
  uncertain: List<u8>,
  excluded: List<u8>,
}

// Makes level ground, two cells high, with the given sun in each column.
fn strip(columns: [u16]) -> Field {
  cells = 2 * columns.size
  Field {
    width: columns.size,
    elevations: List.filled(cells, i32(0)),
    minutes: columns + columns,
    uncertain: List.filled(cells, u8(0)),
    excluded: List.filled(cells, u8(0)),
  }
}

const usual = Request { side: 2, max_relief: 100, count: 9 }

fn Field.ranked(self, request: Request = usual) -> List<Patch> {
  terrain = terrain_of(@width, @elevations)
  rank_patches(
    Survey { terrain, minutes: @minutes, uncertain: @uncertain, excluded: @excluded },
    request,
  )
}

fn Field.ranked_columns(self, request: Request = usual) -> List<Int> {
  @ranked(request).map(patch => patch.x)
}

test "the sunniest patch comes first, and its runners-up can't overlap it" {
  field = strip([1, 2, 8, 9, 7, 3])
  expect field.ranked_columns() == [2, 4, 0]
  expect field.ranked(Request { ..usual, count: 1 })
    == [Patch { x: 2, y: 0, total_minutes: 34, relief: 0, is_uncertain: false }]
}

test "one excluded or missing cell rules a patch out" {
  var excluded = strip([1, 9, 9, 2]), holed = strip([1, 9, 9, 2])
  excluded.excluded[5] = each(1, 255)
  holed.elevations[5] = missing
  expect excluded.ranked_columns() == [2]
  expect holed.ranked_columns(Request { ..usual, max_relief: Int.max_value() }) == [2]
}

test "a patch may have just the relief that's allowed" {
  var field = strip([9, 9])
  field.elevations[3] = -100
  expect field.ranked().map(patch => patch.relief) == [100]
  field.elevations[0] = 1
  expect field.ranked() == []
}

test "a tie goes to the certain patch, then the flattest, then the first" {
  var field = strip([5, 5, 0, 5, 5, 0, 5, 5, 0, 5, 5])
  field.uncertain[0] = 1
  field.elevations[3] = 50
  expect field.ranked_columns() == [6, 9, 3, 0]
  expect field.ranked()[3].is_uncertain
}

test "there may be nothing to suggest" {
  expect strip([0, 0, 0]).ranked() == []
  expect strip([9, 9, 9]).ranked(Request { ..usual, side: each(3, Int.max_value()) }) == []
  expect strip([9, 9, 9]).ranked(Request { ..usual, count: 0 }) == []
}

test "a bad request or a grid of the wrong size is refused" {
  field = strip([9, 9])
  expect field.ranked(Request { ..usual, side: each(1, 0, -1) }) fails :bad_request
  expect field.ranked(Request { ..usual, max_relief: -1 }) fails :bad_request
  expect field.ranked(Request { ..usual, count: -1 }) fails :bad_request
  expect Field { ..field, width: 3 }.ranked() fails :wrong_grid_size
  expect Field { ..field, minutes: [] }.ranked() fails :wrong_grid_size
  expect Field { ..field, uncertain: [] }.ranked() fails :wrong_grid_size
  expect Field { ..field, excluded: [] }.ranked() fails :wrong_grid_size
}

fn Field.surely_ranked(self, sure: [u16], least: Int, request: Request = usual) -> List<SurePatch> {
  terrain = terrain_of(@width, @elevations)
  survey = Survey { terrain, minutes: @minutes, uncertain: @uncertain, excluded: @excluded }
  rank_sure_patches(survey, request, sure, least)
}

// Returns four squares with excluded columns between them, and their sure minutes.
fn four_squares() -> (Field, List<u16>) {
  sure: List<u16> = [0, 0, 0, 70, 70, 0, 50, 90, 0, 75, 75]
  marks: List<u8> = [1, 1, 0, 0, 0, 0, 1, 0, 0, 1, 1]
  gaps: List<u8> = [0, 0, 1, 0, 0, 1, 0, 0, 1, 0, 0]
  field = strip([100, 100, 0, 70, 70, 0, 90, 90, 0, 80, 80])
  (Field { ..field, uncertain: marks + marks, excluded: gaps + gaps }, sure + sure)
}

const five_flat = Request { side: 2, max_relief: 0, count: 5 }

fn flat_site(x: Int, sure_minutes: Int, total_minutes: Int, is_uncertain: Bool) -> SurePatch {
  SurePatch { patch: Patch { x, y: 0, total_minutes, relief: 0, is_uncertain }, sure_minutes }
}

test "the most sure minutes come first, and a tie goes to the sunnier patch" {
  (field, sure) = four_squares()
  expect field.surely_ranked(sure, 0, five_flat) == [
    flat_site(9, 300, 320, true),
    flat_site(6, 280, 360, true),
    flat_site(3, 280, 280, false),
    flat_site(0, 0, 400, true),
  ]

  expect field.ranked_columns(five_flat) == [0, 6, 9, 3]
}

fn columns_with(least: Int, count: Int = 5) -> List<Int> {
  (field, sure) = four_squares()
  field.surely_ranked(sure, least, Request { ..five_flat, count }).map(site => site.patch.x)
}

test "one cell below the least rules a patch out, and leaves its place to another" {
  expect columns_with(1) == [9, 6, 3]
  expect columns_with(70, count: each(5, 2)) == [9, 3]
  expect columns_with(71) == [9]
  expect columns_with(each(76, 65_536, Int.max_value())) == []
}

test "a negative least or a bad sure grid is refused, as is all that the other ranking refuses" {
  (field, sure) = four_squares()
  var too_sure = copy sure
  too_sure[2] = 1
  expect field.surely_ranked(sure, -1) fails :bad_request
  expect field.surely_ranked(sure[..21], each(0, -1)) fails :wrong_grid_size
  expect field.surely_ranked(too_sure, 0, Request {
    ..usual,
    side: each(2, 3),
  }) fails :too_many_sure_minutes

  expect field.surely_ranked(too_sure, 0, Request { ..usual, side: 1 }) fails :bad_request
  expect Field { ..field, excluded: [] }.surely_ranked(sure, 0) fails :wrong_grid_size
}

fn Field.keeping(
  self,
  sure: [u16],
  corners: [(Int, Int)],
  request: Request = five_flat,
  least: Int = 0,
) -> List<SurePatch> {
  terrain = terrain_of(@width, @elevations)
  survey = Survey { terrain, minutes: @minutes, uncertain: @uncertain, excluded: @excluded }
  rank_keeping_sites(survey, request, sure, least, corners.map(((x, y)) => SiteInUse { x, y }))
}

// Returns those four squares and a fifth that gets no sun, and their sure minutes.
fn five_squares() -> (Field, List<u16>) {
  sure: List<u16> = [0, 0, 0, 70, 70, 0, 50, 90, 0, 75, 75, 0, 0, 0]
  marks: List<u8> = [1, 1, 0, 0, 0, 0, 1, 0, 0, 1, 1, 0, 0, 0]
  gaps: List<u8> = [0, 0, 1, 0, 0, 1, 0, 0, 1, 0, 0, 1, 0, 0]
  field = strip([100, 100, 0, 70, 70, 0, 90, 90, 0, 80, 80, 0, 0, 0])
  (Field { ..field, uncertain: marks + marks, excluded: gaps + gaps }, sure + sure)
}

fn ranked_keeping(corners: [(Int, Int)], count: Int = 5, least: Int = 0) -> List<SurePatch> {
  (field, sure) = five_squares()
  field.keeping(sure, corners, Request { ..five_flat, count }, least)
}

const at_0 = flat_site(0, 0, 400, true)
const at_3 = flat_site(3, 280, 280, false)
const at_6 = flat_site(6, 280, 360, true)
const at_9 = flat_site(9, 300, 320, true)
const at_12 = flat_site(12, 0, 0, false)

test "with no sites in use, the list is the usual one" {
  expect ranked_keeping([]) == [at_9, at_6, at_3, at_0]
  expect ranked_keeping([], count: 2) == [at_9, at_6]
}

test "a site in use takes one of the places, and keeps its usual rank" {
  expect ranked_keeping([(3, 0)], count: 1) == [at_3]
  expect ranked_keeping([(3, 0)], count: 2) == [at_9, at_3]
  expect ranked_keeping([(3, 0)], count: 3) == [at_9, at_6, at_3]
}

test "the sites in use may be given in any order" {
  corners = each([(0, 0), (3, 0)], [(3, 0), (0, 0)])
  expect ranked_keeping(corners, count: 2) == [at_3, at_0]
  expect ranked_keeping(corners, count: 3) == [at_9, at_3, at_0]
}

test "a site in use is kept below the least, and with no sun at all" {
  expect ranked_keeping([(6, 0)], least: 70) == [at_9, at_6, at_3]
  expect ranked_keeping([(6, 0)], least: 76) == [at_6]
  expect ranked_keeping([(12, 0)], count: 2) == [at_9, at_12]
  expect ranked_keeping([(12, 0)]) == [at_9, at_6, at_3, at_0, at_12]
}

test "a site in use has its own relief, and loses a tie to a flatter one" {
  field = Field {
    width: 2,
    elevations: [0, 300, 0, 0, 0, 0, 0, 0, 0, 0],
    minutes: List.filled(10, u16(60)),
    uncertain: List.filled(10, u8(0)),
    excluded: [0, 0, 0, 0, 1, 1, 0, 0, 0, 0],
  }

  flat = Patch { x: 0, y: 3, total_minutes: 240, relief: 0, is_uncertain: false }
  new = SurePatch { patch: flat, sure_minutes: 240 }
  kept = SurePatch { patch: Patch { ..flat, y: 0, relief: 300 }, sure_minutes: 240 }
  request = Request { side: 2, max_relief: 500, count: 1 }
  expect field.keeping(field.minutes, [(0, 0)], request) == [kept]
  expect field.keeping(field.minutes, [(0, 0)], Request { ..request, count: 2 }) == [new, kept]
}

test "a better square can't overlap a site in use, and doesn't stand in another's way" {
  field = strip([1, 1, 9, 9, 8, 2])
  expect field.keeping(field.minutes, [(1, 0)]).map(site => site.patch.x) == [3, 1]
}

test "the first site in use that's off the map is refused" {
  expect ranked_keeping([(3, 0), (13, 0), (-1, 0)]) fails :site_off_map(1)
  corner = each((-1, 0), (3, 1), (3, -1), (Int.max_value(), 0), (0, Int.max_value()))
  expect ranked_keeping([corner]) fails :site_off_map(0)

  (field, sure) = five_squares()
  too_wide = Request { ..five_flat, side: each(3, Int.max_value()) }
  expect field.keeping(sure, [(0, 0)], too_wide) fails :site_off_map(0)
}

test "too many sites in use is a bad request, after the other refusals and before a site's" {
  expect ranked_keeping([(3, 0)], count: 0) fails :bad_request
  expect ranked_keeping([(3, 0), (13, 0)], count: 1) fails :bad_request

  (field, sure) = five_squares()
  var too_sure = copy sure
  too_sure[2] = 1
  request = Request { ..five_flat, count: each(5, 0) }
  expect field.keeping(too_sure, [(13, 0)], request) fails :too_many_sure_minutes
}

test "a site in use that has an excluded or missing cell, or isn't level, is refused" {
  var field = strip([9, 9, 9, 9])
  cell = each(2, 3, 6, 7)
  corners = [(0, 0), (2, 0)]
  field.elevations[cell] = 100
  expect field.keeping(field.minutes, corners, usual).size == 2
  field.elevations[cell] = 101
  expect field.keeping(field.minutes, corners, usual) fails :site_not_level(1)
  field.excluded[cell] = 1
  expect field.keeping(field.minutes, corners, usual) fails :site_unusable(1)
  field.excluded[cell] = 0
  field.elevations[cell] = missing
  any_relief = Request { ..usual, max_relief: Int.max_value() }
  expect field.keeping(field.minutes, corners, any_relief) fails :site_unusable(1)
}

test "a site in use that overlaps or repeats an earlier one is refused" {
  field = strip([9, 9, 9, 9, 9, 9])
  expect field.keeping(field.minutes, [(1, 0), (4, 0), (each(0..=4), 0)]) fails :site_overlaps(2)
}

test "a site that's off the map is refused before one that can't be kept" {
  expect ranked_keeping([(1, 0), (3, 0), (3, 0), (13, 0)]) fails :site_off_map(3)
  expect ranked_keeping([(3, 0), (3, 0), (1, 0)]) fails :site_overlaps(1)
  expect ranked_keeping([(3, 0), (4, 0)]) fails :site_unusable(1)
}

fn Field.cells_of(self, x: Int, y: Int, side: Int) -> List<Int> {
  List.filled_by(side * side, i => (y + i / side) * @width + x + i % side)
}

// Returns a square's figures, or none if it isn't level or has a cell that can't be used.
fn Field.plain_site(self, x: Int, y: Int, request: Request, sure: [u16]) -> SurePatch? {
  cells = @cells_of(x, y, request.side)
  if cells.any(c => @excluded[c] != 0 or @elevations[c] == missing) { return none }

  heights = cells.map(c => Int(@elevations[c])).sorted()
  relief = u32(heights[heights.size - 1] - heights[0])
  if relief > request.max_relief { return none }

  total_minutes = cells.sum(c => Int(@minutes[c]))
  is_uncertain = cells.any(c => @uncertain[c] != 0)
  patch = Patch { x, y, total_minutes, relief, is_uncertain }
  SurePatch { patch, sure_minutes: cells.sum(c => Int(sure[c])) }
}

fn best_first(sites: [SurePatch]) -> List<SurePatch> {
  sites.sorted_by((SurePatch { patch, sure_minutes }) => {
    (-sure_minutes, -patch.total_minutes, Int(patch.is_uncertain), patch.relief, patch.y, patch.x)
  })
}

// The plain version looks at every cell of every square, each time that it wants another patch.
fn Field.plainly_ranked(
  self,
  request: Request,
  sure: [u16],
  least: Int,
  kept: [SurePatch] = [],
) -> List<SurePatch> {
  side = request.side
  var chosen = copy kept
  while chosen.size < request.count {
    used = Set.of(chosen.flat_map(site => @cells_of(site.patch.x, site.patch.y, side)))
    var options = List<SurePatch>()
    for y in 0..=@elevations.size / @width - side {
      for x in 0..=@width - side {
        if @cells_of(x, y, side).any(c => used.has(c) or sure[c] < least) { continue }
        site = @plain_site(x, y, request, sure) else continue
        if site.patch.total_minutes > 0 { options.push(site) }
      }
    }

    chosen.push(best_first(options).first() else break)
  }

  best_first(chosen)
}

test "each ranking is what searching every square gives" (sample: Sample) {
  var rng = random.new(u64(sample.seed) + 1)
  cells = sample.width * sample.height
  field = Field {
    width: sample.width,
    elevations: sample.elevations(),
    minutes: List.filled_by(cells, _ => u16(rng.below(2) * 65_535)),
    uncertain: List.filled_by(cells, _ => u8(rng.below(10) / 9)),
    excluded: List.filled_by(cells, _ => u8(rng.below(20) / 19)),
  }

  none_sure = List.filled(cells, u16(0))
  sunny = Field { ..field, minutes: field.minutes.map(minutes => max(minutes, 65_534)) }
  sure = List.filled_by(cells, _ => u16(65_534 - rng.below(20) / 9))
  for side in 2..=4 {
    for max_relief in [500, 3000, Int.max_value()] {
      request = Request { side, max_relief, count: 1 + rng.below(30) }
      expect field.ranked(request)
        == field.plainly_ranked(request, none_sure, 0).map(site => site.patch)
      expect field.surely_ranked(none_sure, 0, request).map(site => site.patch)
        == field.ranked(request)

      least = 65_532 + rng.below(3)
      expect sunny.surely_ranked(sure, least, request) == sunny.plainly_ranked(request, sure, least)
    }
  }
}

test "keeping sites gives what searching the other squares does, or refuses one" (sample: Sample) {
  var rng = random.new(u64(sample.seed) + 1)
  cells = sample.width * sample.height
  field = Field {
    width: sample.width,
    elevations: sample.elevations(),
    minutes: List.filled_by(cells, _ => u16(min(rng.below(4), 1) * 65_535)),
    uncertain: List.filled_by(cells, _ => u8(rng.below(10) / 9)),
    excluded: List.filled_by(cells, _ => u8(rng.below(20) / 19)),
  }

  sure = field.minutes.map(minutes => minutes / u16(1 + rng.below(2)))
  for side in 2..=min(4, min(sample.width, sample.height)) {
    request = Request { side, max_relief: [500, 3000, Int.max_value()][rng.below(3)], count: 30 }
    least = rng.below(2)
    expect field.keeping(sure, [], request, least) == field.surely_ranked(sure, least, request)

    // Each round tries one more site, and leaves it in use if it can be kept.
    var kept = List<SurePatch>(), used = Set<Int>()
    for _ in 0..8 {
      (x, y) = (rng.below(sample.width - side + 1), rng.below(sample.height - side + 1))
      corners = kept.map(site => (site.patch.x, site.patch.y)) + [(x, y)]
      wanted = Request { ..request, count: corners.size + rng.below(8) }
      ground = field.cells_of(x, y, side)
      if field.plain_site(x, y, wanted, sure) is some(site) and not ground.any(c => used.has(c)) {
        kept.push(site)
        used.extend(ground)
        expect field.keeping(sure, corners, wanted, least)
          == field.plainly_ranked(wanted, sure, least, kept)
      } else {
        problem: Problem = if ground.any(
          c => field.excluded[c] != 0 or field.elevations[c] == missing
        ) {
          :site_unusable(kept.size)
        } else if field.plain_site(x, y, wanted, sure) is none {
          :site_not_level(kept.size)
        } else {
          :site_overlaps(kept.size)
        }

        expect field.keeping(sure, corners, wanted, least) fails problem
      }
    }
  }
}
