import ./lands { level_land }

fn at(x: Int, y: Int) -> Patch {
  Patch { x, y, total_minutes: 0, relief: 0, is_uncertain: false }
}

test "there's room for a site just if it's on the map and overlaps no other, though it may touch one" {
  (x, y) = (each(-1..=7), each(-1..=6))
  land = level_land(9, 8)
  var layout = Layout<Patch>.new(land.terrain(), 3)
  expect layout.place(at(3, 2))

  has_room = 0 <= x <= 6 and 0 <= y <= 5 and (x == 0 or x == 6 or y == 5)
  expect layout.has_room_for(at(x, y)) == has_room
  if layout.contains(x, y) { expect layout.place(at(x, y)) == has_room }
  expect layout.sites.size == 1 + Int(has_room)
}
