import random
import ./samples { Sample, terrain_of }

test "a square by itself has the summary that the strips give it" (sample: Sample) {
  var rng = random.new(u64(sample.seed) + 1)
  elevations = sample.elevations()
  minutes = List.filled_by(elevations.size, _ => u16(rng.below(65_536)))
  uncertain = List.filled_by(elevations.size, _ => u8(rng.below(10) / 9))
  excluded = List.filled_by(elevations.size, _ => u8(rng.below(20) / 19))
  survey = Survey { terrain: terrain_of(sample.width, elevations), minutes, uncertain, excluded }
  for side in 1..=min(sample.width, sample.height) {
    strips = Strips.new(survey, side)
    for x in 0..=sample.width - side {
      for y, square in strips.squares_at(x) { expect survey.square_at(x, y, side) == square }
    }
  }
}
