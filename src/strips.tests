import random
import ./sample_sites { random_land }
import ./samples { Sample }

test "a square by itself has the summary that the strips give it" (sample: Sample) {
  var rng = random.new(u64(sample.seed) + 1)
  var land = random_land(sample, 1, edit rng)
  land.day.minutes = land.day.minutes.map(_ => u16(rng.below(65_536)))
  survey = land.survey()
  for side in 1..=min(sample.width, sample.height) {
    strips = Strips.new(survey, side)
    for x in 0..=sample.width - side {
      for y, square in strips.squares_at(x) { expect square_at(survey, x, y, side) == square }
    }
  }
}
