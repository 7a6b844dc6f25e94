import random
import ./lands { Day, Land }
import ./plain_ranking { plainly_ranked }
import ./sample_sites { random_land, ranked, ranked_columns, strip, usual }
import ./samples { Sample }
import ./terrain { missing }

test "the sunniest patch comes first, and its runners-up can't overlap it" {
  land = strip([1, 2, 8, 9, 7, 3])
  expect ranked_columns(land) == [2, 4, 0]
  expect ranked(land, Request { ..usual, count: 1 })
    == [Patch { x: 2, y: 0, total_minutes: 34, relief: 0, is_uncertain: false }]
}

test "one excluded or missing cell rules a patch out" {
  var excluded = strip([1, 9, 9, 2]), holed = strip([1, 9, 9, 2])
  excluded.excluded[5] = each(1, 255)
  holed.elevations[5] = missing
  expect ranked_columns(excluded) == [2]
  expect ranked_columns(holed, Request { ..usual, max_relief: Int.max_value() }) == [2]
}

test "a patch may have just the relief that's allowed" {
  var land = strip([9, 9])
  land.elevations[3] = -100
  expect ranked(land).map(patch => patch.relief) == [100]
  land.elevations[0] = 1
  expect ranked(land) == []
}

test "a tie goes to the certain patch, then the flattest, then the first" {
  var land = strip([5, 5, 0, 5, 5, 0, 5, 5, 0, 5, 5])
  land.day.uncertain[0] = 1
  land.elevations[3] = 50
  expect ranked_columns(land) == [6, 9, 3, 0]
  expect ranked(land)[3].is_uncertain
}

test "no patch is suggested if there's no sun or no room, or if none is wanted" {
  expect ranked(strip([0, 0, 0])) == []
  expect ranked(strip([9, 9, 9]), Request { ..usual, side: each(3, Int.max_value()) }) == []
  expect ranked(strip([9, 9, 9]), Request { ..usual, count: 0 }) == []
}

test "ranking by minutes refuses a bad request or a grid of the wrong size" {
  land = strip([9, 9])
  expect ranked(land, Request { ..usual, side: each(1, 0, -1) }) fails :bad_request
  expect ranked(land, Request { ..usual, max_relief: -1 }) fails :bad_request
  expect ranked(land, Request { ..usual, count: -1 }) fails :bad_request
  expect ranked(Land { ..land, width: 3 }) fails :wrong_grid_size
  expect ranked(Land { ..land, day: Day { ..land.day, minutes: [] } }) fails :wrong_grid_size
  expect ranked(Land { ..land, day: Day { ..land.day, uncertain: [] } }) fails :wrong_grid_size
  expect ranked(Land { ..land, excluded: [] }) fails :wrong_grid_size
}

test "ranking by minutes gives what searching every square does" (sample: Sample) {
  var rng = random.new(u64(sample.seed) + 1)
  land = random_land(sample, 2, edit rng)
  for side in 2..=4 {
    for max_relief in [500, 3000, Int.max_value()] {
      request = Request { side, max_relief, count: 1 + rng.below(30) }
      expect ranked(land, request) == plainly_ranked(land, request, 0).map(site => site.patch)
    }
  }
}
