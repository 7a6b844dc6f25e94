// Shows that the nearest hole, and the ends of a fan's two lines, give its nearest unknown ground.

part of ceiling

spec fn is_gap_to_edge(gap: Int, line: Sight, edge_margin: Int) -> Bool {
  opaque
  0 <= gap <= no_gap
    and every pace in 0..max_side { (gap == pace) == line.ends_after(pace, edge_margin) }
}

proof fn least_gap_is_nearest(
  outlook: Outlook,
  paces_to_hole: Int,
  to_left_edge: Int,
  to_right_edge: Int,
) {
  spec terrain = outlook.terrain
  spec fan = outlook.fan

  require terrain.is_valid(), 0 <= outlook.x < terrain.width, 0 <= outlook.y < terrain.height
  require not terrain.is_hole(outlook.x, outlook.y)
  require fan.is_nearest_hole(paces_to_hole, terrain, outlook.x, outlook.y)
  require is_gap_to_edge(to_left_edge, outlook.sight(fan.left), outlook.edge_margin)
  require is_gap_to_edge(to_right_edge, outlook.sight(fan.right), outlook.edge_margin)

  spec to_hole = if paces_to_hole == out_of_reach { no_gap } else { paces_to_hole - 1 }
  spec gap = min(to_hole, min(to_left_edge, to_right_edge))
  claim 0 <= gap <= no_gap
  claim outlook.is_known_up_to(gap) and (gap == no_gap or outlook.has_unknown_at(gap))
}
