import ./sample_sites { five_squares }
import ./strips { square_at }

test "a square has both its totals, and a cell below the least doesn't make it unusable" {
  land = five_squares()
  (least, has_least_throughout) = each((50, true), (51, false))
  sure = SureSurvey { survey: land.survey(), sure_minutes: land.day.sure, least }
  ground = Summary { lowest: 0, highest: 0, minutes: 360, has_uncertain: true, has_unusable: false }
  expect square_at(sure, 6, 0, 2) == SureSummary { ground, sure_minutes: 280, has_least_throughout }
}
