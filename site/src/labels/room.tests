import random

import ../testing/shapes { lake_at, line_through }
import ../testing/sight

const corner = Point { x: 40_000, y: 30_000 }
const field = Rectangle { left: 40_000, top: 30_000, right: 46_000, bottom: 33_000 }

fn label_at(middle: Point) -> Label { Label { year: 1500, anchor: middle, middle } }

test "a gap that a label fits to the meter is found, and one that's a meter less isn't" {
  (narrower, lower) = each((0, 0), (1, 0), (0, 1))
  far_bank = 33_400 - lower
  hairpin =
    line_through([(30_000, 31_000), (60_000, 31_000), (60_000, far_bank), (30_000, far_bank)])
  others = [40_123, 46_523 - narrower].map(x => label_at(Point { x, y: 32_000 }))
  found = nearest(field, [corner], hairpin, [], others)
  expect found == if narrower + lower == 0 { some(Point { x: 43_323, y: 32_200 }) } else { none }
}

test "a wish can ask for a gap by the bank, by a lake, or by the end of another label's leader" {
  line = line_through([(30_000, 29_000), (60_000, 29_000)])
  column = Rectangle { ..field, right: 40_000 }
  expect nearest(column, [corner], line, [], [])?.y == 30_200
  expect nearest(column, [corner], line, [], [], wish: Wish { from_bank: 1000 })?.y == 31_200

  // This lake's lasting points are on its east and south sides, and half are on the south.
  pond = [lake_at(39_700, 29_700, side: 600)]
  below = nearest(column, [corner], [], pond, []) else panic("there's room")
  expect nearest(column, [corner], [], pond, [], wish: Wish { from_lakes: 500 })?.y == below.y + 500

  led = [Label { year: 1500, anchor: corner, middle: Point { x: 10_000, y: 10_000 } }]
  expect nearest(column, [corner], [], [], led) == corner
  expect nearest(column, [corner], [], [], led, wish: Wish { shows_anchors: true })?.y == 30_750
}

fn in_field(edit rng: random.Rng) -> Point {
  Point { x: 40_000 + rng.below(6001), y: 30_000 + rng.below(3001) }
}

test "the search finds a place that keeps the rules, and trying places finds none much nearer" (
  seed: u64,
) {
  set_time_limit(120s)
  var rng = random.new(seed)
  line =
    line_through(List.filled_by(1 + rng.below(3), _ => in_field(edit rng)).map(p => (p.x, p.y)))
  others = List.filled_by(rng.below(3), _ => in_field(edit rng))
  lakes = List.filled_by(rng.below(5), _ => {
    place = in_field(edit rng)
    lake_at(place.x - 1000, place.y - 1000, side: 600 + rng.below(2000))
  })

  (target, spare) = (in_field(edit rng), 1000 * rng.below(2))
  wish = Wish { from_bank: spare }
  found = nearest(field, [target], line, lakes, others.map(label_at), wish: wish)
  if found is some(middle) {
    expect sight.keeps_rules(middle, line, lakes, others, spare: F64(spare))
  }

  for _ in 0..200 {
    tried = in_field(edit rng)
    is_free = sight.keeps_rules(tried, line, lakes, others, spare: F64(spare))
    expect suits(tried, line, lakes, others.map(label_at), wish: wish) == is_free
    if is_free {
      middle = found else panic("there's room at {tried.x}, {tried.y}")
      expect 9 * distance(Rectangle.at(middle), [target])
        <= 10 * distance(Rectangle.at(tried), [target])
    }
  }
}
