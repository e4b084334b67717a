// Where there's room for one more label, among the river, the lakes and the other labels.
import ../geometry/point { Point, are_joined, map_height, map_width }
import ../poster/ink { channel_reach }
import ../river/river { Lake, is_unbroken }
import ./labels {
  Label, are_apart, ground_of, height, helps_to_hide, is_under, is_under_any, keeps_rules, misses,
  width,
}
import ./rectangle { Rectangle }

part proofs/room

// In meters.
pub type Gap = Int where 0 <= it <= 1000

// What's asked of a place, beyond the rules.
pub data Wish {
  from_bank: Gap = 0,
  // A lake's point counts as hidden if the label comes this close to it.
  from_lakes: Gap = 0,
  // Whether the points that the other labels lead to have to stay in view.
  shows_anchors: Bool = false,
}

// Points that no other label is on, and how many of them this one may hide.
data Water { in_view: List<Point>, spare: Size }

// All that a label could run into, if its middle is in some rectangle.
type Room { wish: Wish, reaches: List<(Point, Point)>, others: List<Point>, waters: List<Water> }
  claim every reach in @reaches { are_joined(reach.0, reach.1) }

// Whether a label with this middle keeps the rules, and has what's wished for.
pub fn suits(
  middle: Point,
  line: [Point],
  lakes: [Frozen<Lake>],
  others: [Label],
  wish: Wish = Wish {},
) -> Bool {
  proved require is_unbroken(line)
  claim if result { keeps_rules(middle, line, lakes, others, wish.from_bank) }
  claim if wish.is_plain() and keeps_rules(middle, line, lakes, others, wish.from_bank) { result }

  not Room(Rectangle.at(middle), line, lakes, others, wish).bars(Rectangle.at(middle))
}

// One of the middles that suits, and is about as near to one of the targets as any.
pub fn nearest(
  middles: Rectangle,
  targets: [Point],
  line: [Point],
  lakes: [Frozen<Lake>],
  others: [Label],
  wish: Wish = Wish {},
) -> Point? {
  proved require is_unbroken(line)
    and middles.left <= middles.right
    and middles.top <= middles.bottom
  claim if result is some(middle) {
    middles.has(middle) and keeps_rules(middle, line, lakes, others, wish.from_bank)
  }

  claim if result is none and wish.is_plain() {
    every middle: Point {
      not (middles.has(middle) and keeps_rules(middle, line, lakes, others, wish.from_bank))
    }
  }

  Room(middles, line, lakes, others, wish).search(middles, targets, none)
}

pub spec fn Wish.is_plain(self) -> Bool { @from_lakes == 0 and not @shows_anchors }

fn Room.new(
  middles: Rectangle,
  line: [Point],
  lakes: [Frozen<Lake>],
  others: [Label],
  wish: Wish,
) -> Room {
  proved require is_unbroken(line)
  claim every middle: Point {
    if middles.has(middle) and result.allows(middle) {
      keeps_rules(middle, line, lakes, others, wish.from_bank)
    }
  }

  claim every middle: Point {
    if wish.is_plain() and keeps_rules(middle, line, lakes, others, wish.from_bank) {
      result.allows(middle)
    }
  }

  var waters = waters_near(middles, lakes, others, wish.from_lakes)
  if wish.shows_anchors {
    waters.push(Water { in_view: others.map(other => other.anchor), spare: 0 })
  }

  Room {
    wish,
    reaches: reaches_near(middles, line, wish),
    others: others.map(other => other.middle),
    waters,
  }
}

fn reaches_near(middles: Rectangle, line: [Point], wish: Wish) -> List<(Point, Point)> {
  claim every reach in result {
    any i in 1..line.size { reach == (line[i - 1], line[i]) }
  }

  claim every i in 1..line.size {
    result.has((line[i - 1], line[i])) or every middle: Point {
      if middles.has(middle) { misses(middle, line[i - 1], line[i], wish.from_bank) }
    }
  }

  var reaches = List<(Point, Point)>()
  ground = middles.grown(width / 2, height / 2)
  for i in 1..line.size {
    if may_reach(ground, line[i - 1], line[i], wish) { reaches.push((line[i - 1], line[i])) }
  }

  reaches
}

fn may_reach(ground: Rectangle, a: Point, b: Point, wish: Wish) -> Bool {
  claim every middle: Point {
    if not result
        and ground.left <= middle.x - 1600
        and middle.x + 1600 <= ground.right
        and ground.top <= middle.y - 750
        and middle.y + 750 <= ground.bottom {
      misses(middle, a, b, wish.from_bank)
    }
  }

  ground.may_be_near(a, b, wish.from_midstream())
}

fn waters_near(
  middles: Rectangle,
  lakes: [Frozen<Lake>],
  others: [Label],
  margin: Gap,
) -> List<Water> {
  claim every middle: Point {
    if middles.has(middle)
        and (every other in others { are_apart(middle, other.middle) })
        and (every water in result { water.allows(middle, margin) }) {
      every lake in lakes { not helps_to_hide(middle, lake, others) }
    }
  }

  claim every middle: Point {
    if (every other in others { are_apart(middle, other.middle) })
        and (every lake in lakes { not helps_to_hide(middle, lake, others) }) {
      every water in result { water.allows(middle, 0) }
    }
  }

  shore = middles.grown(width / 2 + margin, height / 2 + margin)
  lakes
    .filter(lake => labels.lasting(lake).any(point => shore.surrounds(point)))
    .map(lake => Water(lake, others))
}

fn Water.new(lake: Lake, others: [Label]) -> Water {
  claim every middle: Point {
    every margin in 0..=1000 {
      if every other in others { are_apart(middle, other.middle) } {
        (if result.allows(middle, margin) { not helps_to_hide(middle, lake, others) })
          and if not helps_to_hide(middle, lake, others) { result.allows(middle, 0) }
      }
    }
  } by {
    water_is_right(result, lake, others, middle, margin)
  }

  lasting = labels.lasting(lake)
  in_view = lasting.filter(point => not others.any(other => other.hides(point)))
  Water { in_view, spare: max(in_view.size - lasting.size.ceil_div(2), 0) }
}

fn Wish.from_midstream(self) -> u16 { u16(channel_reach + @from_bank) }

// Whether the ground that a label would cover, from any of these middles, is enough to rule it out.
// With just one middle, that's the whole label.
fn Room.bars(self, middles: Rectangle) -> Bool {
  claim every middle: Point {
    if result and middles.has(middle) { not @allows(middle) }
  }

  claim every middle: Point {
    if not result and middles == Rectangle.at(middle) { @allows(middle) }
  }

  Rectangle { left, top, right, bottom } = middles
  core =
    Rectangle { left: right, top: bottom, right: left, bottom: top }.grown(width / 2, height / 2)
  (crowd, shore) =
    (core.grown(width / 2, height / 2), core.grown(@wish.from_lakes, @wish.from_lakes))

  @others.any(other => crowd.surrounds(other))
    or @reaches.any(((a, b)) => core.is_near(a, b, @wish.from_midstream()))
    or @waters.any(water => water.in_view.count(point => shore.surrounds(point)) > water.spare)
}

// Halving finds even a place with no meter to spare, and passes over most ground in bulk.
fn Room.search(self, middles: Rectangle, targets: [Point], best: Point?) -> Point? {
  proved require middles.left <= middles.right and middles.top <= middles.bottom
  claim result == best or (result is some(middle) and middles.has(middle) and @allows(middle))
  claim if result is none {
    best is none and every middle: Point { not (middles.has(middle) and @allows(middle)) }
  }

  // Looking for a place that's under a twentieth nearer would take most of the time.
  if best is some(known)
      and 9 * distance(Rectangle.at(known), targets) <= 10 * distance(middles, targets) {
    return best
  }

  if @bars(middles) { return best }
  (one, other) = middles.halves() else return Point { x: middles.left, y: middles.top }
  (near, far) = if distance(one, targets) <= distance(other, targets) {
    (one, other)
  } else {
    (other, one)
  }

  here = @part(middles)
  here.search(far, targets, here.search(near, targets, best))
}

fn Room.part(self, middles: Rectangle) -> Room {
  claim every middle: Point {
    if middles.has(middle) { result.allows(middle) == @allows(middle) }
  }

  ground = middles.grown(width / 2, height / 2)
  (crowd, shore) =
    (ground.grown(width / 2, height / 2), ground.grown(@wish.from_lakes, @wish.from_lakes))
  Room {
    wish: @wish,
    reaches: @reaches.filter(((a, b)) => may_reach(ground, a, b, @wish)),
    others: @others.filter(other => crowd.surrounds(other)),
    waters: @waters.filter(water => water.in_view.any(point => shore.surrounds(point))),
  }
}

// The square of the distance to the nearest target. Down the map counts double, since a label is
// about twice as wide as it's high.
pub fn distance(from: Rectangle, targets: [Point]) -> Int {
  var least = map_width * map_width + 4 * map_height * map_height
  for target in targets {
    across = max(max(from.left - target.x, target.x - from.right), 0)
    down = max(max(from.top - target.y, target.y - from.bottom), 0)
    least = min(least, across * across + 4 * down * down)
  }

  least
}
