// Returns where each point's skyline is.
fn peaks_of(heights: [Int]) -> List<Int?> {
  var hull = Hull.new(), peaks = List<Int?>()
  for at, height in heights { peaks.push(hull.advance(Point { at, height })?.at) }
  peaks
}

test "a dome hides its far side, until a spire looks over it" {
  expect peaks_of([0, 5, 8, 9, 8, 99]) == [none, 0, 1, 2, 3, 0]
}
