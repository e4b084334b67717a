// Why the searches miss no neck and no crossing.
part of river

// So many reaches can get only so far.
proof fn spans_at_most(line: [Point], from: Int, to: Int) {
  require is_unbroken(line), 0 <= from <= to < line.size
  claim (line[to].x - line[from].x).abs() <= (to - from) * channel_width
  claim (line[to].y - line[from].y).abs() <= (to - from) * channel_width

  if from < to {
    spans_at_most(line, from, to - 1)
    joined_are_near(line[to - 1], line[to])
  }
}

proof fn crossing_is_found(line: [Point]) {
  require is_unbroken(line), has_no_neck(line), has_no_curl(line)
  claim never_crosses(line)

  prove every i in 1..line.size {
    every j in i + 1..line.size { not lines_cross(line[i - 1], line[i], line[j - 1], line[j]) }
  } by {
    reaches_miss(line, i, j)
  }
}

proof fn reaches_miss(line: [Point], i: Int, j: Int) {
  require is_unbroken(line), has_no_neck(line), has_no_curl(line), 0 < i < j < line.size
  claim not lines_cross(line[i - 1], line[i], line[j - 1], line[j])

  if lines_cross(line[i - 1], line[i], line[j - 1], line[j]) {
    crossing_has_neck(line[i - 1], line[i], line[j - 1], line[j])
  }
}

// Two reaches can't cross without a neck, either between their first points or between their last.
proof fn crossing_has_neck(a: Point, b: Point, c: Point, d: Point) {
  require are_joined(a, b), are_joined(c, d), lines_cross(a, b, c, d)
  claim are_joined(a, c) or are_joined(b, d)

  // They cross `first / whole` of the way from a to b, and `second / whole` of the way from c to d.
  spec (ux, uy, vx, vy) = (b.x - a.x, b.y - a.y, d.x - c.x, d.y - c.y)
  spec (x, y) = (c.x - a.x, c.y - a.y)
  spec whole = ux * vy - uy * vx
  spec (first, second) = (x * vy - y * vx, x * uy - y * ux)
  if whole > 0 {
    if first + second <= whole {
      ends_are_near(x, y, ux, uy, vx, vy, first, second, whole)
    } else {
      ends_are_near(b.x - d.x, b.y - d.y, ux, uy, vx, vy, whole - first, whole - second, whole)
    }
  } else if first + second >= whole {
    ends_are_near(x, y, ux, uy, vx, vy, -first, -second, -whole)
  } else {
    ends_are_near(b.x - d.x, b.y - d.y, ux, uy, vx, vy, first - whole, second - whole, -whole)
  }
}

// Part of one reach and part of another, which add up to no more than a whole, don't span a
// channel.
proof fn ends_are_near(
  x: Int,
  y: Int,
  ux: Int,
  uy: Int,
  vx: Int,
  vy: Int,
  s: Int,
  t: Int,
  whole: Int,
) {
  require s > 0, t > 0, s + t <= whole
  require whole * x == s * ux - t * vx, whole * y == s * uy - t * vy
  require ux * ux + uy * uy < channel_width * channel_width
  require vx * vx + vy * vy < channel_width * channel_width
  claim x * x + y * y < channel_width * channel_width

  spec (u, v, limit) = (ux * ux + uy * uy, vx * vx + vy * vy, channel_width * channel_width)
  spec spread = (ux + vx) * (ux + vx) + (uy + vy) * (uy + vy)

  // The gap is widest when the two reaches run straight against each other, with no spread.
  prove whole * whole * (x * x + y * y) == (s + t) * (s * u + t * v) - s * t * spread
  prove s * t * spread >= 0
  prove whole * whole * (x * x + y * y) < whole * whole * limit
}

proof fn joined_are_near(a: Point, b: Point) {
  claim if are_joined(a, b) {
    (a.x - b.x).abs() < channel_width and (a.y - b.y).abs() < channel_width
  }
}

// The code and its claims share `lines_cross`, so this holds it to what crossing means. Two lines
// that are not parallel meet `s / whole` of the way along one, and `t / whole` along the other.
pub proof fn no_crossing_is_overlooked(
  a: Point,
  b: Point,
  c: Point,
  d: Point,
  s: Int,
  t: Int,
  whole: Int,
) {
  require 0 < s < whole, 0 < t < whole
  require (b.x - a.x) * (d.y - c.y) != (b.y - a.y) * (d.x - c.x)
  require whole * a.x + s * (b.x - a.x) == whole * c.x + t * (d.x - c.x)
  require whole * a.y + s * (b.y - a.y) == whole * c.y + t * (d.y - c.y)
  claim lines_cross(a, b, c, d)

  spec (ux, uy, vx, vy) = (b.x - a.x, b.y - a.y, d.x - c.x, d.y - c.y)
  spec turn = ux * vy - uy * vx
  spec (to_c, to_a) = (ux * (c.y - a.y) - uy * (c.x - a.x), vx * (a.y - c.y) - vy * (a.x - c.x))
  is_between(-to_c, turn, t, whole)
  is_between(to_a, turn, s, whole)
}

proof fn is_between(side: Int, turn: Int, part: Int, whole: Int) {
  require 0 < part < whole, turn != 0, whole * side == part * turn
  claim 0 < side < turn or turn < side < 0
}
