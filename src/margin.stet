// Measures the edge margin along a sight line, with no rounding.

import big { Nat }
import ./compass { Step }
import ./terrain { max_side }

spec fn square(n: Int) -> Int { n * n }

// That many paces along `step` come to less than `margin` millimeters, by Pythagoras.
pub spec fn is_within(paces: Int, step: Step, cell_size: Int, margin: Int) -> Bool {
  square(paces) * (square(step.east * cell_size) + square(step.north * cell_size))
    < square(margin * step.paces())
}

// Returns the fewest paces that aren't within the margin, or `max_side` if no map has that many.
pub fn in_paces(step: Step, cell_size: Int, margin: Int) -> Int {
  proved require cell_size > 0, margin >= 0
  claim every paces in 0..max_side {
    (paces < result) == is_within(paces, step, cell_size, margin)
  }

  step_squared = squared(step.east, cell_size).add(squared(step.north, cell_size))
  limit = squared(margin, step.paces())
  var low = 0, high = max_side
  while low < high {
    invariant 0 <= low <= high <= max_side
    invariant low == 0 or is_within(low - 1, step, cell_size, margin)
    invariant high == max_side or not is_within(high, step, cell_size, margin)

    middle = (low + high) / 2
    is_short = squared(middle, 1).mul(step_squared).compare(limit) < 0
    if is_short { low = middle + 1 } else { high = middle }
  }

  prove every paces in 0..max_side {
    (paces < low) == is_within(paces, step, cell_size, margin)
  } by {
    fewer_are_within(paces, low - 1, step, cell_size, margin)
  }

  low
}

// Returns the square of a product, which may take up to 138 bits here.
fn squared(a: Int, b: Int) -> Nat {
  proved require a > Int.min_value(), b >= 0
  claim result.value() == square(a * b)

  product = Nat.from_u64(u64(a.abs())).mul(Nat.from_u64(u64(b)))
  product.mul(product)
}

proof fn fewer_are_within(fewer: Int, more: Int, step: Step, cell_size: Int, margin: Int) {
  claim if 0 <= fewer <= more and is_within(more, step, cell_size, margin) {
    is_within(fewer, step, cell_size, margin)
  }
}
