import random
import ./lands { Land }
import ./plain_ranking { plainly_ranked }
import ./sample_sites {
  at_0, at_3, at_6, at_9, five_flat, five_squares, random_land, ranked, ranked_columns, strip,
  surely_ranked, usual,
}
import ./samples { Sample }

test "the most sure minutes come first, and a tie goes to the sunnier patch" {
  land = five_squares()
  expect surely_ranked(land, 0, five_flat) == [at_9, at_6, at_3, at_0]
  expect ranked_columns(land, five_flat) == [0, 6, 9, 3]
}

test "one better square in the middle of a terrace takes the place of two" {
  lists = [strip([60, 61, 61, 60]), strip([60, 60, 60, 60])].map(land => {
    surely_ranked(land, 0, Request { ..five_flat, count: 2 })
      .map(site => (site.patch.x, site.patch.y, site.sure_minutes))
  })

  expect lists[0] == [(1, 0, 244)]
  expect lists[1] == [(0, 0, 240), (2, 0, 240)]
}

fn columns_with(least: Int, count: Int = 5) -> List<Int> {
  surely_ranked(five_squares(), least, Request { ..five_flat, count }).map(site => site.patch.x)
}

test "one cell with too few sure minutes rules a patch out, and leaves its place to another" {
  expect columns_with(1) == [9, 6, 3]
  expect columns_with(70, count: each(5, 2)) == [9, 3]
  expect columns_with(71) == [9]
  expect columns_with(each(76, 65_536, Int.max_value())) == []
}

test "ranking by sure minutes refuses a negative least, a bad grid or a bad request" {
  land = five_squares()
  var too_sure = five_squares(), too_short = five_squares()
  too_sure.day.sure[2] = 1
  _ = too_short.day.sure.pop()
  expect surely_ranked(land, -1) fails :bad_request
  expect surely_ranked(too_short, each(0, -1)) fails :wrong_grid_size
  request = Request { ..usual, side: each(2, 3) }
  expect surely_ranked(too_sure, 0, request) fails :too_many_sure_minutes
  expect surely_ranked(too_sure, 0, Request { ..usual, side: 1 }) fails :bad_request
  expect surely_ranked(Land { ..land, excluded: [] }, 0) fails :wrong_grid_size
}

test "ranking by sure minutes gives what searching every square does" (sample: Sample) {
  var rng = random.new(u64(sample.seed) + 1)
  land = random_land(sample, 2, edit rng)
  var sunny = copy land
  sunny.day.minutes = land.day.minutes.map(minutes => max(minutes, 65_534))
  sunny.day.sure = land.day.sure.map(_ => u16(65_534 - rng.below(20) / 9))
  for side in 2..=4 {
    for max_relief in [500, 3000, Int.max_value()] {
      request = Request { side, max_relief, count: 1 + rng.below(30) }
      expect surely_ranked(land, 0, request).map(site => site.patch) == ranked(land, request)

      least = 65_532 + rng.below(3)
      expect surely_ranked(sunny, least, request) == plainly_ranked(sunny, request, least)
    }
  }
}
