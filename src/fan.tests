import ./compass { max_directions }
import ./packing { toward_sun }
import ./samples { Landscape, terrain_of }
import ./sweep

test "a hole is as many paces away as the more of its columns and rows" {
  east_to_southeast = in_wedge(2, 8)
  elevations: List<i32> = [0, 0, 0, 0, missing, 0, 0, missing, 0, 0]
  expect east_to_southeast.paces_to_holes(terrain_of(5, elevations))
    == [2, 1, 1, 1, 0, 2, 1, 0, out_of_reach, out_of_reach]
}

// The plain version asks the sweep which cells each hole would mark, if it were the only one.
fn expect_plain_paces(fan: Fan, width: Int, elevations: [i32]) {
  var nearest = List.filled(elevations.size, out_of_reach)
  for hole, elevation in elevations {
    if elevation != missing { continue }

    alone = List.filled_by(elevations.size, cell => if cell == hole { missing } else { 0 })
    lefts = sweep.sweep(terrain_of(width, alone), fan.left, fan.right, 0)
    rights = sweep.sweep(terrain_of(width, alone), fan.right, fan.right, 0)
    for cell in 0..elevations.size {
      if toward_sun(lefts[cell], rights[cell], true).is_uncertain {
        paces = max((hole % width - cell % width).abs(), (hole / width - cell / width).abs())
        nearest[cell] = min(nearest[cell], paces)
      }
    }
  }

  expect fan.paces_to_holes(terrain_of(width, elevations)).map(paces => Int(paces)) == nearest
}

fn expect_plain_fans(direction: Size, count: DirectionCount, width: Int, elevations: [i32]) {
  expect_plain_paces(on_line(direction, count), width, elevations)
  expect_plain_paces(in_wedge(direction, count), width, elevations)
}

test "the nearest hole is the nearest of those that mark the cell, in every direction" {
  count = each(8, 16, 24, 64)
  elevations = Landscape.gentle.elevations(19 * 18, 50, 3)
  for direction in 0..count { expect_plain_fans(direction, count, 19, elevations) }
}

// Even the longest step fits on this twice.
type WideSide = Int where 1 <= it <= max_directions / 4 + 5

test "the nearest hole is the nearest of those that mark the cell, in any compass on a wide map" (
  width: WideSide,
  height: WideSide,
  count: DirectionCount,
  seed: u32,
) {
  elevations = Landscape.gentle.elevations(width * height, 1 + width * height / 4, seed)
  expect_plain_fans(Int(seed) % count, count, width, elevations)
}
