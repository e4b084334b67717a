import random

import ../testing/sight { gap_to_bank }

const middle = Point { x: 50_000, y: 30_000 }
const label = Rectangle.at(middle).grown(1600, 750)

test "a bank can clip a rectangle's corner, though both ends of its reach are clear" {
  (a, b) = (Point { x: 51_600, y: 31_350 }, Point { x: 52_200, y: 30_750 })
  expect not label.is_near(a, a, 450) and not label.is_near(b, b, 450)
  expect label.is_near(a, b, 450) and not label.is_near(a, b, 424)
}

test "a rectangle may stand exactly on the bank" {
  expect [31_199, 31_200].map(
    y => label.is_near(Point { x: 50_000, y }, Point { x: 50_500, y }, 450)
  ) == [true, false]
}

test "a rectangle is near a reach just when measuring says so" (seed: u64) {
  var rng = random.new(seed)
  for _ in 0..100 {
    a = Point { x: 46_500 + rng.below(7000), y: 27_500 + rng.below(5000) }
    b = Point { x: a.x - 630 + rng.below(1260), y: a.y - 630 + rng.below(1260) }
    for spare in [0, 1000] {
      gap = gap_to_bank(middle, [a, b]) - F64(spare)
      if gap.abs() > 0.01 { expect label.is_near(a, b, u16(450 + spare)) == (gap < 0.0) }
    }
  }
}
