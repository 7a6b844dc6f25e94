import ./lands { level_land }
import ./patches { Patch }

fn patch_with(total_minutes: Int, x: Int) -> Patch {
  Patch { x, y: 0, total_minutes, relief: 0, is_uncertain: false }
}

test "a kept site holds its ground against a better candidate, and is ranked among the others" {
  land = level_land(8, 2)
  var layout = Layout<Patch>.new(land.terrain(), 2)
  expect layout.place(patch_with(50, 0))

  candidates = [patch_with(10, 6), patch_with(90, 1), patch_with(20, 4), patch_with(70, 2)].list()
  expect choose(candidates, layout, 3).map(patch => patch.total_minutes) == [70, 50, 20]
}
