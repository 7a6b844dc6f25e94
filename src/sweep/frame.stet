// Turns the grid so that every direction is swept alike, and says where its lines run.

part of sweep

// One axis of the grid, numbered from the edge that the cells look toward.
type Axis {
  size: Side,
  origin: Int,    // What the first position adds to a cell's index.
  stride: Int,    // What each later position adds.
  reach: Offset,  // How many positions one Step covers.
  drift: Offset,  // How far each position moves a cell to the right, in the next direction.
}

fn Axis.new(size: Side, stride: Side, toward: Offset, drift: Offset) -> Axis {
  if toward > 0 {
    Axis { size, origin: (size - 1) * stride, stride: -stride, reach: toward, drift: -drift }
  } else {
    Axis { size, origin: 0, stride, reach: -toward, drift }
  }
}

// The grid, turned so that all directions look alike. A line moves one cell `along` at a time. Its
// place `across` is counted in parts, of which a cell has `along.reach`, and at position `at` it's
// `line + at * across.reach`. The steps and the edge margin are kept for the claims.
type Frame {
  terrain: Terrain,
  step: Step,
  next: Step,
  edge_margin: Int,
  along: Axis,
  across: Axis,
  runs_rightward: Bool,  // Each line is to the right of the one that's numbered before it.
  step_length: F64,
  margin_paces: Int,
}
  claim @terrain.is_valid()
  claim @along.reach >= 1 and @across.reach >= 0
  claim @along.reach * @along.drift + @across.reach * @across.drift >= 0
  claim if @step.east.abs() == @along.reach {
    are_axes(@along, @across, @terrain, @step, @next)
  } else {
    are_axes(@across, @along, @terrain, @step, @next)
  }
  claim @runs_rightward
    == (@across.stride * (if @is_along_rows() { @step.east } else { @step.north }) > 0)
  claim identical(@step_length, @step.length(@terrain.cell_size))
  claim every paces in 0..max_side {
    (paces < @margin_paces) == margin.is_within(paces, @step, @terrain.cell_size, @edge_margin)
  }

spec fn Axis.is_from(self, size: Int, stride: Int, toward: Int, drift: Int) -> Bool {
  @size == size
    and @reach == toward.abs()
    and (@origin, @stride) == if toward > 0 { ((size - 1) * stride, -stride) } else { (0, stride) }
    and @drift == if toward > 0 { -drift } else { drift }
}

spec fn are_axes(x: Axis, y: Axis, terrain: Terrain, step: Step, next: Step) -> Bool {
  x.is_from(terrain.width, 1, step.east, next.north)
    and y.is_from(terrain.height, terrain.width, -step.north, next.east)
}

// Runs along the axis on which a step has that many paces.
fn Frame.new(terrain: Terrain, step: Step, next: Step, paces: Int, edge_margin: Int) -> Frame {
  proved require terrain.is_valid(), edge_margin >= 0, step.turn_to(next) >= 0
  proved require paces >= 1, paces == step.east.abs() or paces == step.north.abs()
  claim result.is_of(terrain, step, paces)
    and result.next == next
    and result.edge_margin == edge_margin

  x = Axis.new(terrain.width, 1, step.east, next.north)
  y = Axis.new(terrain.height, terrain.width, -step.north, next.east)
  (along, across, heading) = if x.reach == paces { (x, y, step.east) } else { (y, x, step.north) }
  runs_rightward = across.stride * heading > 0
  step_length = step.length(terrain.cell_size)
  margin_paces = margin.in_paces(step, terrain.cell_size, edge_margin)
  Frame {
    terrain,
    step,
    next,
    edge_margin,
    along,
    across,
    runs_rightward,
    step_length,
    margin_paces,
  }
}

fn Frame.first_line(self) -> Int { -(@along.size - 1) * @across.reach }
fn Frame.last_line(self) -> Int { (@across.size - 1) * @along.reach }

// Returns the range of positions at which a line is over the map, without its end.
fn Frame.span(self, line: Int) -> (Int, Int) {
  proved require @has_line(line)
  claim @enters_at(line, result.0) and result.1 <= @along.size
  claim every at in 0..@along.size { (result.0 <= at < result.1) == @is_over_map(line, at) }
  claim every cell in 0..@terrain.elevations.size {
    if @line_of(cell) == line { result.0 <= @at_of(cell) < result.1 }
  } by {
    cell_is_on_a_line(self, cell)
  }

  if @across.reach == 0 { return (0, @along.size) }

  enters = (-line).ceil_div(@across.reach)
  leaves = (@last_line() - line) / @across.reach + 1
  (max(enters, 0), min(leaves, @along.size))
}
