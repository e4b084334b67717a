// Where there's room for one more label, among the river, the lakes and the other labels.
import ./ink { channel_reach }
import ./labels { Label, height, width }
import ./patch { Patch }
import ./point { Point, map_height, map_width }
import ./river { Lake }

// In meters.
pub type Gap = Int where 0 <= it <= 1000

// What's asked of a place, beyond the rules.
pub data Wish {
  from_bank: Gap = 0,
  // A lake's point counts as hidden if the label comes this close to it.
  from_lakes: Gap = 0,
  // Whether the points that the other labels lead to have to stay in view.
  shows_anchors: Bool = false,
}

// Points that no other label is on, and how many of them this one may hide.
data Water { in_view: List<Point>, spare: Int }

// All that a label could run into, if its middle is somewhere in `middles`.
pub type Room {
  middles: Patch,
  wish: Wish,
  reaches: List<(Point, Point)>,
  others: List<Point>,
  waters: List<Water>,
}

pub fn Room.new(
  middles: Patch,
  line: [Point],
  lakes: [Frozen<Lake>],
  others: [Label],
  wish: Wish,
) -> Room {
  ground = middles.grown(width / 2, height / 2)
  var reaches = List<(Point, Point)>(), waters = List<Water>()
  for i in 1..line.size {
    if ground.may_be_near(line[i - 1], line[i], wish.from_midstream()) {
      reaches.push((line[i - 1], line[i]))
    }
  }

  shore = ground.grown(wish.from_lakes, wish.from_lakes)
  for lake in lakes {
    lasting = labels.lasting(lake)
    if not lasting.any(point => shore.surrounds(point)) { continue }
    in_view = lasting.filter(point => not others.any(other => other.hides(point)))
    waters.push(Water { in_view, spare: max(in_view.size - lasting.size.ceil_div(2), 0) })
  }

  if wish.shows_anchors {
    waters.push(Water { in_view: others.map(other => other.anchor), spare: 0 })
  }

  Room { middles, wish, reaches, others: others.map(other => other.middle), waters }
}

fn Wish.from_midstream(self) -> u16 { u16(channel_reach + @from_bank) }

// Whether the ground that a label would cover, from any of these middles, is enough to rule it out.
// With just one middle, that's the whole label.
pub fn Room.bars(self, middles: Patch) -> Bool {
  Patch { left, top, right, bottom } = middles
  core = Patch { left: right, top: bottom, right: left, bottom: top }.grown(width / 2, height / 2)
  (crowd, shore) =
    (core.grown(width / 2, height / 2), core.grown(@wish.from_lakes, @wish.from_lakes))
  @others.any(other => crowd.surrounds(other))
    or @reaches.any(((a, b)) => core.is_near(a, b, @wish.from_midstream()))
    or @waters.any(water => water.in_view.count(point => shore.surrounds(point)) > water.spare)
}

// A middle that isn't barred, and is about as near to one of the targets as any.
pub fn Room.nearest(self, targets: [Point]) -> Point? { @search(@middles, targets, none) }

// Halving finds even a place with no meter to spare, and passes over most ground in bulk.
fn Room.search(self, middles: Patch, targets: [Point], best: Point?) -> Point? {
  // Looking for a place that's under a twentieth nearer would take most of the time.
  if best is some(known)
      and 9 * distance(Patch.at(known), targets) <= 10 * distance(middles, targets) {
    return best
  }

  if @bars(middles) { return best }
  (one, other) = middles.halves() else return Point { x: middles.left, y: middles.top }
  (near, far) = if distance(one, targets) <= distance(other, targets) {
    (one, other)
  } else {
    (other, one)
  }

  here = @part(middles)
  here.search(far, targets, here.search(near, targets, best))
}

fn Room.part(self, middles: Patch) -> Room {
  ground = middles.grown(width / 2, height / 2)
  (crowd, shore) =
    (ground.grown(width / 2, height / 2), ground.grown(@wish.from_lakes, @wish.from_lakes))
  Room {
    middles,
    wish: @wish,
    reaches: @reaches.filter(((a, b)) => ground.may_be_near(a, b, @wish.from_midstream())),
    others: @others.filter(other => crowd.surrounds(other)),
    waters: @waters.filter(water => water.in_view.any(point => shore.surrounds(point))),
  }
}

// The square of the distance to the nearest target. Down the map counts double, since a label is
// about twice as wide as it's high.
pub fn distance(from: Patch, targets: [Point]) -> Int {
  var least = map_width * map_width + 4 * map_height * map_height
  for target in targets {
    across = max(max(from.left - target.x, target.x - from.right), 0)
    down = max(max(from.top - target.y, target.y - from.bottom), 0)
    least = min(least, across * across + 4 * down * down)
  }

  least
}
