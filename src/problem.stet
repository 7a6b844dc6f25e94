// Why a call was refused. A call that's refused writes nothing.
pub type Problem =
  | bad_side         // A width or a height isn't from 1 to `max_side`.
  | bad_cell_size    // The cell size isn't above 0.
  | wrong_grid_size  // A grid doesn't have exactly width * height cells.
