// Finds the skyline behind each point of a line, as the line is walked.

// These ranges keep the products in `looks_as_high` within 64 bits.
pub type Position = Int where 0 <= it < 1 << 24
pub type Height = Int where -(1 << 37) <= it <= 1 << 37

// A point of the ground under the line.
pub data Point { at: Position, height: Height }

// Looking back from `eye`, the slope up to `a` is at least the slope up to `b`.
pub spec fn is_as_steep(a: Point, b: Point, eye: Point) -> Bool {
  opaque
  (a.height - eye.height) * (eye.at - b.at) >= (b.height - eye.height) * (eye.at - a.at)
}

// `highest` is a point that no other looks higher than, or none if there are no points.
pub spec fn is_highest(highest: Point?, points: [Point], eye: Point) -> Bool {
  peak = highest else return points.is_empty()
  points.has(peak) and every point in points { is_as_steep(peak, point, eye) }
}

// `peak` is behind `eye`, and nothing else that's behind it looks higher.
spec fn is_skyline(peak: Point, passed: [Point], eye: Point) -> Bool {
  peak.at < eye.at and every point in passed { point.at >= eye.at or is_as_steep(peak, point, eye) }
}

// The upper convex hull of the points that have been passed.
pub type Hull { corners: List<Point>, pub readonly passed: ProofOnly<List<Point>> }
  claim @corners.is_empty() == @passed.is_empty()
  claim every corner in @corners { @passed.has(corner) }
  // It runs from the first point to the last, and each corner is the next one's skyline.
  claim every point in @passed { point.at > @corners[0].at or point == @corners[0] }
  claim every point in @passed { point.at <= @corners[@corners.size - 1].at }
  claim every i in 1..@corners.size { is_skyline(@corners[i - 1], @passed, @corners[i]) }
  claim every a in @passed {
    every b in @passed { a.at != b.at or a == b }
  }

pub fn Hull.new() -> Hull { Hull { corners: [], passed: proof_only([]) } }

// Starts another line, and keeps the memory for it.
pub fn Hull.clear(edit self) {
  claim @passed.is_empty()

  @corners.clear()
  @passed = proof_only([])
}

// Walks on to `eye`, and returns the earlier point that looks highest from there, if there's any.
pub inline fn Hull.advance(edit self, eye: Point) -> Point? {
  proved require every point in @passed { point.at < eye.at }
  claim @passed == old @passed + [eye]
  claim is_highest(result, old @passed, eye)

  // A corner that looks no higher than the one behind it can't be a later point's skyline either.
  var kept = @corners.size
  while kept >= 2 and looks_as_high(@corners[kept - 2], @corners[kept - 1], eye) {
    invariant every point in @passed {
      point.at < @corners[kept - 1].at or is_as_steep(@corners[kept - 1], point, eye)
    }

    spec far = @corners[kept - 2]
    spec near = @corners[kept - 1]
    prove is_skyline(far, @passed, near)
    prove every point in @passed { point.at < far.at or is_as_steep(far, point, eye) } by {
      far_corner_covers(far, near, point, eye)
    }

    kept -= 1
  }

  prove if kept >= 2 {
    every point in @passed { is_as_steep(@corners[kept - 1], point, eye) }
  } by {
    near_corner_hides(@corners[kept - 2], @corners[kept - 1], @passed, eye)
  }

  peak = @corners[..kept].last()
  @corners.truncate(kept)
  @corners.push(eye)
  @passed = proof_only(@passed + [eye])
  peak
}

fn looks_as_high(far: Point, near: Point, eye: Point) -> Bool {
  claim result == is_as_steep(far, near, eye)

  (far.height - eye.height) * (eye.at - near.at) >= (near.height - eye.height) * (eye.at - far.at)
}

spec data Slope { rise: Int, run: Int }

spec fn slope(far: Point, near: Point) -> Slope {
  Slope { rise: far.height - near.height, run: near.at - far.at }
}

spec fn is_at_most(a: Slope, b: Slope) -> Bool { a.rise * b.run <= b.rise * a.run }

proof fn slopes_chain(a: Slope, b: Slope, c: Slope) {
  require a.run >= 0, b.run > 0, c.run >= 0, is_at_most(a, b), is_at_most(b, c)
  claim is_at_most(a, c)
}

// When a corner is dropped, the one behind it looks as high as all that's in between.
proof fn far_corner_covers(far: Point, near: Point, point: Point, eye: Point) {
  require far.at < near.at < eye.at, point.at < eye.at, is_as_steep(far, near, eye)
  require if point.at < near.at {
    is_as_steep(far, point, near)
  } else {
    is_as_steep(near, point, eye)
  }

  claim point.at < far.at or is_as_steep(far, point, eye)

  if point.at >= near.at {
    slopes_chain(slope(point, eye), slope(near, eye), slope(far, eye))
  }
}

// A corner that hides its own skyline hides all that's behind it.
proof fn near_corner_hides(far: Point, near: Point, passed: [Point], eye: Point) {
  require is_skyline(far, passed, near), near.at < eye.at, not is_as_steep(far, near, eye)
  claim every point in passed { point.at >= near.at or is_as_steep(near, point, eye) }
}
