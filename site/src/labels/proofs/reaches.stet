// Why trying six of a rectangle's points is enough to tell whether any of it is near a reach.
//
// These take plain numbers, so that one lemma serves both ways round. The reach goes from (0, 0) to
// (dx, dy), and a place on it is `part / whole` of the way along.
part of rectangle

spec fn is_near_reach(x: Int, y: Int, dx: Int, dy: Int, meters: Int) -> Bool {
  (along, aside, length) = (x * dx + y * dy, x * dy - y * dx, dx * dx + dy * dy)
  x * x + y * y < meters * meters
    or (x - dx) * (x - dx) + (y - dy) * (y - dy) < meters * meters
    or (0 < along < length and aside * aside < meters * meters * length)
}

// From a number to the nearest one in a range.
spec fn way_to(low: Int, high: Int, from: Int) -> Int { min(max(from, low), high) - from }

spec fn is_found(
  left: Int,
  top: Int,
  right: Int,
  bottom: Int,
  dx: Int,
  dy: Int,
  meters: Int,
) -> Bool {
  is_short(way_to(left, right, 0), way_to(top, bottom, 0), meters, 1)
    or is_short(way_to(left, right, dx), way_to(top, bottom, dy), meters, 1)
    or is_near_reach(left, top, dx, dy, meters)
    or is_near_reach(right, top, dx, dy, meters)
    or is_near_reach(left, bottom, dx, dy, meters)
    or is_near_reach(right, bottom, dx, dy, meters)
}

spec fn are_in_scale(
  left: Int,
  top: Int,
  right: Int,
  bottom: Int,
  dx: Int,
  dy: Int,
  meters: Int,
) -> Bool {
  right - left >= 900 and bottom - top >= 900 and dx * dx + dy * dy < 900 * 900 and meters >= 450
}

proof fn shorter(x: Int, y: Int, far_x: Int, far_y: Int, meters: Int, whole: Int) {
  require x.abs() <= far_x.abs(), y.abs() <= far_y.abs(), is_short(far_x, far_y, meters, whole)
  claim is_short(x, y, meters, whole)
}

proof fn shorter_than(y: Int, meters: Int, whole: Int) {
  require y.abs() < meters * whole
  claim is_short(0, y, meters, whole)
}

proof fn each_is_short(x: Int, y: Int, meters: Int, whole: Int) {
  require is_short(x, y, meters, whole), meters >= 0, whole > 0
  claim x.abs() < meters * whole and y.abs() < meters * whole
}

// A point that's near any place on a reach is near the reach.
proof fn near_place(x: Int, y: Int, dx: Int, dy: Int, meters: Int, part: Int, whole: Int) {
  require 0 <= part <= whole, whole > 0
  require is_short(whole * x - part * dx, whole * y - part * dy, meters, whole)
  claim is_near_reach(x, y, dx, dy, meters)

  spec (along, aside, length) = (x * dx + y * dy, x * dy - y * dx, dx * dx + dy * dy)
  spec (across, down) = (whole * x - part * dx, whole * y - part * dy)
  spec (gap, rest) = (across * across + down * down, whole - part)
  if along >= length {
    spec to_end = (x - dx) * (x - dx) + (y - dy) * (y - dy)
    prove gap == whole * whole * to_end + 2 * whole * rest * (along - length) + rest * rest * length
    prove whole * rest * (along - length) >= 0 and rest * rest * length >= 0
  } else if along > 0 {
    spec lengthwise = whole * along - part * length

    // The gap has one part that's square across the reach, and one that's along it.
    prove gap * length == whole * whole * (aside * aside) + lengthwise * lengthwise
    divides_out(gap, aside, lengthwise, meters, length, whole)
  }
}

proof fn divides_out(gap: Int, aside: Int, lengthwise: Int, meters: Int, length: Int, whole: Int) {
  require gap * length == whole * whole * (aside * aside) + lengthwise * lengthwise
  require gap < (meters * whole) * (meters * whole), length > 0
  claim aside * aside < meters * meters * length
}

// The reach meets the line of the rectangle's left or right edge, near the rectangle.
proof fn meets_edge(
  left: Int,
  top: Int,
  right: Int,
  bottom: Int,
  dx: Int,
  dy: Int,
  meters: Int,
  x: Int,
  part: Int,
  whole: Int,
) {
  require are_in_scale(left, top, right, bottom, dx, dy, meters), 0 <= part <= whole, whole > 0
  require x == left or x == right, part * dx == whole * x
  require whole * (top - meters) < part * dy < whole * (bottom + meters)
  claim is_found(left, top, right, bottom, dx, dy, meters)

  if part * dy < whole * top {
    shorter_than(whole * top - part * dy, meters, whole)
    near_place(x, top, dx, dy, meters, part, whole)
  } else if part * dy > whole * bottom {
    shorter_than(whole * bottom - part * dy, meters, whole)
    near_place(x, bottom, dx, dy, meters, part, whole)
  } else if 2 * part <= whole {
    near_end(way_to(left, right, 0), way_to(top, bottom, 0), dx, dy, meters, part, whole)
  } else {
    near_end(way_to(left, right, dx), way_to(top, bottom, dy), dx, dy, meters, whole - part, whole)
  }
}

// Half of a reach is shorter than the distance that counts as near.
proof fn near_end(x: Int, y: Int, dx: Int, dy: Int, meters: Int, part: Int, whole: Int) {
  require dx * dx + dy * dy < 900 * 900, meters >= 450, 0 <= 2 * part <= whole, whole > 0
  require whole * x.abs() <= part * dx.abs(), whole * y.abs() <= part * dy.abs()
  claim is_short(x, y, meters, 1)

  shorter(2 * x, 2 * y, dx, dy, 900, 1)
}

// A place on the reach is near the rectangle and level with it across the map, and so is its start
// down the map. Then it starts near the rectangle, or crosses the line of an edge on its way there.
proof fn from_start(
  left: Int,
  top: Int,
  right: Int,
  bottom: Int,
  dx: Int,
  dy: Int,
  meters: Int,
  part: Int,
  whole: Int,
) {
  require are_in_scale(left, top, right, bottom, dx, dy, meters), 0 <= part <= whole, whole > 0
  require whole * left <= part * dx <= whole * right, top - meters < 0 < bottom + meters
  require whole * (top - meters) < part * dy < whole * (bottom + meters)
  claim is_found(left, top, right, bottom, dx, dy, meters)

  if left > 0 {
    meets_edge(left, top, right, bottom, dx, dy, meters, left, left, dx)
  } else if right < 0 {
    meets_edge(left, top, right, bottom, dx, dy, meters, right, -right, -dx)
  }
}

proof fn level_with(
  left: Int,
  top: Int,
  right: Int,
  bottom: Int,
  dx: Int,
  dy: Int,
  meters: Int,
  part: Int,
  whole: Int,
) {
  require are_in_scale(left, top, right, bottom, dx, dy, meters), 0 <= part <= whole, whole > 0
  require whole * left <= part * dx <= whole * right
  require whole * (top - meters) < part * dy < whole * (bottom + meters)
  claim is_found(left, top, right, bottom, dx, dy, meters)

  if top - meters < 0 < bottom + meters {
    from_start(left, top, right, bottom, dx, dy, meters, part, whole)
  } else {
    from_start(left - dx, top - dy, right - dx, bottom - dy, -dx, -dy, meters, whole - part, whole)
  }
}

proof fn none_is_overlooked(
  left: Int,
  top: Int,
  right: Int,
  bottom: Int,
  dx: Int,
  dy: Int,
  meters: Int,
  x: Int,
  y: Int,
  part: Int,
  whole: Int,
) {
  require are_in_scale(left, top, right, bottom, dx, dy, meters), 0 <= part <= whole, whole > 0
  require left <= x <= right, top <= y <= bottom
  require is_short(whole * x - part * dx, whole * y - part * dy, meters, whole)
  claim is_found(left, top, right, bottom, dx, dy, meters)

  spec (across, down) = (whole * x - part * dx, whole * y - part * dy)
  each_is_short(across, down, meters, whole)
  if whole * left <= part * dx <= whole * right {
    level_with(left, top, right, bottom, dx, dy, meters, part, whole)
  } else if whole * top <= part * dy <= whole * bottom {
    level_with(top, left, bottom, right, dy, dx, meters, part, whole)
  } else {
    spec corner_x = if part * dx < whole * left { left } else { right }
    spec corner_y = if part * dy < whole * top { top } else { bottom }
    shorter(whole * corner_x - part * dx, whole * corner_y - part * dy, across, down, meters, whole)
    near_place(corner_x, corner_y, dx, dy, meters, part, whole)
  }
}

proof fn is_in_box_round_reach(rectangle: Rectangle, a: Point, b: Point, meters: Int, span: Span) {
  require rectangle.has_span(span, a, b, meters), meters >= 0
  claim max(a.x, b.x) + meters > rectangle.left and min(a.x, b.x) - meters < rectangle.right
  claim max(a.y, b.y) + meters > rectangle.top and min(a.y, b.y) - meters < rectangle.bottom

  spec (dx, dy) = (b.x - a.x, b.y - a.y)
  spec (x, y, part, whole) = (span.x - a.x, span.y - a.y, span.part, span.whole)
  each_is_short(whole * x - part * dx, whole * y - part * dy, meters, whole)
  is_alongside(x, dx, meters, part, whole)
  is_alongside(y, dy, meters, part, whole)
}

proof fn is_alongside(x: Int, dx: Int, meters: Int, part: Int, whole: Int) {
  require 0 <= part <= whole, whole > 0, (whole * x - part * dx).abs() < meters * whole
  claim min(0, dx) - meters < x < max(0, dx) + meters
}

// The nearest place on a reach is one of its ends, or is square across from the point.
proof fn has_nearest_place(rectangle: Rectangle, x: Int, y: Int, a: Point, b: Point, meters: Int) {
  require rectangle.left <= x <= rectangle.right, rectangle.top <= y <= rectangle.bottom
  claim if is_near_reach(x - a.x, y - a.y, b.x - a.x, b.y - a.y, meters) {
    rectangle.comes_within(meters, a, b)
  }

  spec (u, v, dx, dy) = (x - a.x, y - a.y, b.x - a.x, b.y - a.y)
  spec (along, aside, length) = (u * dx + v * dy, u * dy - v * dx, dx * dx + dy * dy)
  if is_short(u, v, meters, 1) {
    prove rectangle.has_span(Span { x, y, part: 0, whole: 1 }, a, b, meters)
  } else if is_short(u - dx, v - dy, meters, 1) {
    prove rectangle.has_span(Span { x, y, part: 1, whole: 1 }, a, b, meters)
  } else if is_near_reach(u, v, dx, dy, meters) {
    is_square_across(u, v, dx, dy, meters, along, length)
    prove rectangle.has_span(Span { x, y, part: along, whole: length }, a, b, meters)
  }
}

proof fn is_square_across(x: Int, y: Int, dx: Int, dy: Int, meters: Int, along: Int, length: Int) {
  spec aside = x * dy - y * dx

  require along == x * dx + y * dy, length == dx * dx + dy * dy, length > 0
  require aside * aside < meters * meters * length

  claim is_short(length * x - along * dx, length * y - along * dy, meters, length)

  spec (across, down) = (length * x - along * dx, length * y - along * dy)
  prove across * across + down * down == length * (aside * aside)
}

// What `Rectangle.is_near` tries.
spec fn Rectangle.shows_near(self, a: Point, b: Point, meters: Int) -> Bool {
  spec (left, top, right, bottom) = (@left - a.x, @top - a.y, @right - a.x, @bottom - a.y)
  spec (dx, dy) = (b.x - a.x, b.y - a.y)
  is_near_reach(way_to(left, right, 0), way_to(top, bottom, 0), dx, dy, meters)
    or is_near_reach(dx + way_to(left, right, dx), dy + way_to(top, bottom, dy), dx, dy, meters)
    or is_found(left, top, right, bottom, dx, dy, meters)
}

proof fn six_points_tell(rectangle: Rectangle, a: Point, b: Point, meters: Int) {
  require rectangle.left <= rectangle.right, rectangle.top <= rectangle.bottom
  claim if rectangle.shows_near(a, b, meters) { rectangle.comes_within(meters, a, b) }
  claim if rectangle.is_broad()
      and are_joined(a, b)
      and meters >= 450
      and rectangle.comes_within(meters, a, b) {
    rectangle.shows_near(a, b, meters)
  }

  spec (left, top, right, bottom) =
    (rectangle.left, rectangle.top, rectangle.right, rectangle.bottom)
  has_nearest_place(rectangle, min(max(a.x, left), right), min(max(a.y, top), bottom), a, b, meters)
  has_nearest_place(rectangle, min(max(b.x, left), right), min(max(b.y, top), bottom), a, b, meters)
  has_nearest_place(rectangle, left, top, a, b, meters)
  has_nearest_place(rectangle, right, top, a, b, meters)
  has_nearest_place(rectangle, left, bottom, a, b, meters)
  has_nearest_place(rectangle, right, bottom, a, b, meters)
  prove every span: Span {
    if rectangle.is_broad()
        and are_joined(a, b)
        and meters >= 450
        and rectangle.has_span(span, a, b, meters) {
      is_found(left - a.x, top - a.y, right - a.x, bottom - a.y, b.x - a.x, b.y - a.y, meters)
    }
  } by {
    none_is_overlooked(
      left - a.x,
      top - a.y,
      right - a.x,
      bottom - a.y,
      b.x - a.x,
      b.y - a.y,
      meters,
      span.x - a.x,
      span.y - a.y,
      span.part,
      span.whole,
    )
  }
}
