// Upright rectangles on the map, such as the ground that a label covers.
import ../geometry/point { Point, are_joined, channel_width, map_width }

part proofs/reaches

// A rectangle may hang over the frame. JavaScript is much quicker with numbers that have a range.
pub type Meters = Int where -map_width <= it <= 2 * map_width

// Its edges are part of it. It's empty if two opposite ones have passed each other.
pub data Rectangle { left: Meters, top: Meters, right: Meters, bottom: Meters }

pub fn Rectangle.at(point: Point) -> Rectangle {
  Rectangle { left: point.x, top: point.y, right: point.x, bottom: point.y }
}

pub fn Rectangle.grown(self, across: Meters, down: Meters) -> Rectangle {
  Rectangle {
    left: @left - across,
    top: @top - down,
    right: @right + across,
    bottom: @bottom + down,
  }
}

// They're kept about twice as wide as they're high, as a label is. A single point has none.
pub fn Rectangle.halves(self) -> (Rectangle, Rectangle)? {
  (across, down) = (@right - @left, @bottom - @top)
  if across <= 0 and down <= 0 { return none }
  if across > 0 and across >= 2 * down {
    (
      Rectangle { ..self, right: @left + across / 2 },
      Rectangle { ..self, left: @left + across / 2 + 1 },
    )
  } else {
    (Rectangle { ..self, bottom: @top + down / 2 }, Rectangle { ..self, top: @top + down / 2 + 1 })
  }
}

pub spec fn Rectangle.has(self, point: Point) -> Bool {
  @left <= point.x <= @right and @top <= point.y <= @bottom
}

// Whether a point is inside the rectangle, and not just on its edge.
pub fn Rectangle.surrounds(self, point: Point) -> Bool {
  @left < point.x < @right and @top < point.y < @bottom
}

// The way from the point (x, y) to the place that's `part / whole` of the way down a reach.
spec data Span { x: Int, y: Int, part: Int, whole: Int }

// Whether any of the rectangle is less than so many meters from any place on the reach from a to b.
pub spec fn Rectangle.comes_within(self, meters: Int, a: Point, b: Point) -> Bool {
  any span: Span { @has_span(span, a, b, meters) }
}

spec fn Rectangle.has_span(self, span: Span, a: Point, b: Point, meters: Int) -> Bool {
  Span { x, y, part, whole } = span
  (@left <= x <= @right and @top <= y <= @bottom and 0 <= part <= whole and whole > 0)
    and is_short(
      whole * (x - a.x) - part * (b.x - a.x),
      whole * (y - a.y) - part * (b.y - a.y),
      meters,
      whole,
    )
}

// Whether a step is under so many meters long, when it's given `whole` times too large.
spec fn is_short(x: Int, y: Int, meters: Int, whole: Int) -> Bool {
  x * x + y * y < (meters * whole) * (meters * whole)
}

pub spec fn Rectangle.is_broad(self) -> Bool {
  @right - @left >= channel_width and @bottom - @top >= channel_width
}

// A reach is too short to pass through a rectangle with neither of its ends near it. So it's enough
// to try the corners, and the points that are nearest to those ends.
pub fn Rectangle.is_near(self, a: Point, b: Point, meters: u16) -> Bool {
  claim if result { @comes_within(meters, a, b) }
  claim if @is_broad()
      and are_joined(a, b)
      and 2 * meters >= channel_width
      and @comes_within(meters, a, b) {
    result
  }

  if @left > @right or @top > @bottom or not @may_be_near(a, b, meters) { return false }
  proof six_points_tell(self, a, b, meters)
  is_near(a.x.clamp(@left, @right), a.y.clamp(@top, @bottom), a, b, meters)
    or is_near(b.x.clamp(@left, @right), b.y.clamp(@top, @bottom), a, b, meters)
    or is_near(@left, @top, a, b, meters)
    or is_near(@right, @top, a, b, meters)
    or is_near(@left, @bottom, a, b, meters)
    or is_near(@right, @bottom, a, b, meters)
}

// This is quicker, since it only asks about the box round the line.
pub fn Rectangle.may_be_near(self, a: Point, b: Point, meters: u16) -> Bool {
  claim if @comes_within(meters, a, b) { result } by {
    prove every span: Span {
      if @has_span(span, a, b, meters) { result }
    } by {
      is_in_box_round_reach(self, a, b, meters, span)
    }
  }

  max(a.x, b.x) + meters > @left
    and min(a.x, b.x) - meters < @right
    and max(a.y, b.y) + meters > @top
    and min(a.y, b.y) - meters < @bottom
}

// Whether (x, y) is less than so many meters from the straight line between a and b.
fn is_near(x: Meters, y: Meters, a: Point, b: Point, meters: u16) -> Bool {
  claim result == is_near_reach(x - a.x, y - a.y, b.x - a.x, b.y - a.y, meters)

  (along, aside) = (
    (x - a.x) * (b.x - a.x) + (y - a.y) * (b.y - a.y),
    (x - a.x) * (b.y - a.y) - (y - a.y) * (b.x - a.x),
  )
  (length, limit) = (a.squared_distance(b), Int(meters) * meters)
  (x - a.x) * (x - a.x) + (y - a.y) * (y - a.y) < limit
    or (x - b.x) * (x - b.x) + (y - b.y) * (y - b.y) < limit
    or (0 < along < length and aside * aside < limit * length)
}
