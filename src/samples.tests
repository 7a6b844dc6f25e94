// Terrain for the tests of several modules.

import random
import ./terrain { Terrain, missing }

pub type SmallSide = Int where 1 <= it <= 12

// Gentle ground has many ties, and extreme ground has the largest numbers that a caller can pass.
pub type Landscape = gentle | rugged | extreme

pub data Sample {
  width: SmallSide,
  height: SmallSide,
  landscape: Landscape,
  has_holes: Bool,
  seed: u32,
}

pub fn Sample.elevations(self) -> List<i32> {
  @landscape.elevations(@width * @height, if @has_holes { 15 } else { none }, @seed)
}

// About one cell in `hole_rarity` is missing.
pub fn Landscape.elevations(self, cells: Int, hole_rarity: Int?, seed: u32) -> List<i32> {
  var rng = random.new(seed)
  List.filled_by(cells, _ => {
    if hole_rarity is some(rarity) and rng.below(rarity) == 0 { return missing }
    match self {
      :gentle => i32(rng.below(3) * 500)
      :rugged => i32(5_000_000 + rng.below(4000))
      :extreme => [missing + 1, 0, i32.max_value()][rng.below(3)]
    }
  })
}

// Makes a terrain whose cells are a meter wide.
pub fn terrain_of(width: Int, elevations: [i32]) -> Terrain {
  Terrain { width, height: elevations.size / width, cell_size: 1000, elevations }
}
