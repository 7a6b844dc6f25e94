import random
import /sunhours { rank_keeping_sites }
import ./lands { Land, level_land }
import ./patches { Patch }
import ./plain_ranking { cells_of, plain_site, plainly_ranked }
import ./sample_sites {
  at_0, at_3, at_6, at_9, at_12, five_flat, five_squares, random_land, strip, surely_ranked, usual,
}
import ./samples { Sample }
import ./terrain { missing }

fn keeping(
  land: Land,
  corners: [(Int, Int)],
  request: Request = five_flat,
  least: Int = 0,
) -> List<SurePatch> {
  in_use = corners.map(((x, y)) => SiteInUse { x, y })
  rank_keeping_sites(land.survey(), request, land.day.sure, least, in_use)
}

fn ranked_keeping(corners: [(Int, Int)], count: Int = 5, least: Int = 0) -> List<SurePatch> {
  keeping(five_squares(), corners, Request { ..five_flat, count }, least)
}

test "with no sites in use, the list is that of the ranking by sure minutes" {
  expect ranked_keeping([]) == [at_9, at_6, at_3, at_0]
  expect ranked_keeping([], count: 2) == [at_9, at_6]
}

test "a site in use takes one of the places, and keeps its usual rank" {
  expect ranked_keeping([(3, 0)], count: 1) == [at_3]
  expect ranked_keeping([(3, 0)], count: 2) == [at_9, at_3]
  expect ranked_keeping([(3, 0)], count: 3) == [at_9, at_6, at_3]
}

test "the sites in use may be given in any order" {
  corners = each([(0, 0), (3, 0)], [(3, 0), (0, 0)])
  expect ranked_keeping(corners, count: 2) == [at_3, at_0]
  expect ranked_keeping(corners, count: 3) == [at_9, at_3, at_0]
}

test "a site in use is kept below the least, and with no sun at all" {
  expect ranked_keeping([(6, 0)], least: 70) == [at_9, at_6, at_3]
  expect ranked_keeping([(6, 0)], least: 76) == [at_6]
  expect ranked_keeping([(12, 0)], count: 2) == [at_9, at_12]
  expect ranked_keeping([(12, 0)]) == [at_9, at_6, at_3, at_0, at_12]
}

test "a site in use has its own relief, and loses a tie to a flatter one" {
  var land = level_land(2, 5)
  land.elevations[1] = 300
  land.excluded[2 * 2..3 * 2].fill(1)

  flat = Patch { x: 0, y: 3, total_minutes: 240, relief: 0, is_uncertain: false }
  new = SurePatch { patch: flat, sure_minutes: 240 }
  kept = SurePatch { patch: Patch { ..flat, y: 0, relief: 300 }, sure_minutes: 240 }
  request = Request { side: 2, max_relief: 500, count: 1 }
  expect keeping(land, [(0, 0)], request) == [kept]
  expect keeping(land, [(0, 0)], Request { ..request, count: 2 }) == [new, kept]
}

test "a better square can't overlap a site in use, and doesn't stand in another's way" {
  land = strip([1, 1, 9, 9, 8, 2])
  expect keeping(land, [(1, 0)]).map(site => site.patch.x) == [3, 1]
}

test "the first site in use that's off the map is refused" {
  expect ranked_keeping([(3, 0), (13, 0), (-1, 0)]) fails :site_off_map(1)
  corner = each((-1, 0), (3, 1), (3, -1), (Int.max_value(), 0), (0, Int.max_value()))
  expect ranked_keeping([corner]) fails :site_off_map(0)

  land = five_squares()
  too_wide = Request { ..five_flat, side: each(3, Int.max_value()) }
  expect keeping(land, [(0, 0)], too_wide) fails :site_off_map(0)
}

test "too many sites in use is a bad request, after a bad sure grid and before a bad site" {
  expect ranked_keeping([(3, 0)], count: 0) fails :bad_request
  expect ranked_keeping([(3, 0), (13, 0)], count: 1) fails :bad_request

  var too_sure = five_squares()
  too_sure.day.sure[2] = 1
  request = Request { ..five_flat, count: each(5, 0) }
  expect keeping(too_sure, [(13, 0)], request) fails :too_many_sure_minutes
}

test "a site in use that has an excluded or missing cell, or isn't level, is refused" {
  var land = strip([9, 9, 9, 9])
  cell = each(2, 3, 6, 7)
  corners = [(0, 0), (2, 0)]
  land.elevations[cell] = 100
  expect keeping(land, corners, usual).size == 2
  land.elevations[cell] = 101
  expect keeping(land, corners, usual) fails :site_not_level(1)
  land.excluded[cell] = 1
  expect keeping(land, corners, usual) fails :site_unusable(1)
  land.excluded[cell] = 0
  land.elevations[cell] = missing
  any_relief = Request { ..usual, max_relief: Int.max_value() }
  expect keeping(land, corners, any_relief) fails :site_unusable(1)
}

test "a site in use that overlaps or repeats an earlier one is refused" {
  land = strip([9, 9, 9, 9, 9, 9])
  expect keeping(land, [(1, 0), (4, 0), (each(0..=4), 0)]) fails :site_overlaps(2)
}

test "a site that's off the map is refused before one that can't be kept" {
  expect ranked_keeping([(1, 0), (3, 0), (3, 0), (13, 0)]) fails :site_off_map(3)
  expect ranked_keeping([(3, 0), (3, 0), (1, 0)]) fails :site_overlaps(1)
  expect ranked_keeping([(3, 0), (4, 0)]) fails :site_unusable(1)
}

test "keeping sites gives what searching the other squares does, or refuses one" (sample: Sample) {
  var rng = random.new(u64(sample.seed) + 1)
  var land = random_land(sample, 4, edit rng)
  land.day.sure = land.day.minutes.map(minutes => minutes / u16(1 + rng.below(2)))
  for side in 2..=min(4, min(sample.width, sample.height)) {
    request = Request { side, max_relief: [500, 3000, Int.max_value()][rng.below(3)], count: 30 }
    least = rng.below(2)
    expect keeping(land, [], request, least) == surely_ranked(land, least, request)

    // Each round tries one more site, and leaves it in use if it can be kept.
    var kept = List<SurePatch>(), used = Set<Int>()
    for _ in 0..8 {
      (x, y) = (rng.below(sample.width - side + 1), rng.below(sample.height - side + 1))
      corners = kept.map(site => (site.patch.x, site.patch.y)) + [(x, y)]
      wanted = Request { ..request, count: corners.size + rng.below(8) }
      ground = cells_of(land, x, y, side)
      if plain_site(land, x, y, wanted) is some(site) and not ground.any(c => used.has(c)) {
        kept.push(site)
        used.extend(ground)
        expect keeping(land, corners, wanted, least) == plainly_ranked(land, wanted, least, kept)
      } else {
        problem: Problem = if ground.any(
          c => land.excluded[c] != 0 or land.elevations[c] == missing
        ) {
          :site_unusable(kept.size)
        } else if plain_site(land, x, y, wanted) is none {
          :site_not_level(kept.size)
        } else {
          :site_overlaps(kept.size)
        }

        expect keeping(land, corners, wanted, least) fails problem
      }
    }
  }
}
