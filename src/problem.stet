// Why a call was refused. A call that's refused writes nothing.
pub type Problem =
  // A width or a height isn't from 1 to `max_side`.
  | bad_side
  // The cell size isn't above 0.
  | bad_cell_size
  // A grid doesn't have exactly width * height cells.
  | wrong_grid_size
  // The number of directions isn't a multiple of 8, from 8 to `max_directions`.
  | bad_direction_count
  // The edge margin is negative.
  | bad_edge_margin
  // The row of the sun table at this index has an angle that's out of range, or negative minutes.
  | bad_sun(Int)
  // The sun table's minutes add up to more than `max_minutes`.
  | too_many_minutes
  // A patch's side is below 2, or its greatest relief, its least sure minutes or the number wanted
  // is negative, or more sites are in use than are wanted.
  | bad_request
  // A cell has more sure minutes than minutes.
  | too_many_sure_minutes
  // The ceiling is below a known cell that shares a side with a missing one, or, if the edge margin
  // is above 0, below a known cell on the map's edge.
  | ceiling_too_low
  // The site in use at this index isn't wholly on the map.
  | site_off_map(Int)
  // The site in use at this index has an excluded or missing cell.
  | site_unusable(Int)
  // The site in use at this index has more relief than the request allows.
  | site_not_level(Int)
  // The site in use at this index overlaps or repeats one that was given before it.
  | site_overlaps(Int)
