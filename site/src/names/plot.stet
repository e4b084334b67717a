// The block of the map that a name takes up, and whether anything reaches into it.
import ../geometry/point { Point, map_height, map_width }
import ../labels/labels { Label }
import ../poster/ink { channel_reach, lake_reach, leader_reach, stone_reach }
import ../river/river { Lake, River }
import ../river/rock { Rock, Site }

// The map is divided into squares that are this many meters across.
pub const square = 250

internal const columns = map_width / square
internal const rows = map_height / square

// A block of squares inside the frame. `right` and `bottom` are just past its last ones.
pub data Plot { left: Int, top: Int, right: Int, bottom: Int }
  where 0 <= left <= right <= columns and 0 <= top <= bottom <= rows

pub fn Plot.has_size(self, width: Int, height: Int) -> Bool {
  @right - @left == width and @bottom - @top == height
}

pub spec fn Plot.has_squares(self) -> Bool { @left < @right and @top < @bottom }

pub fn Plot.overlaps(self, other: Plot) -> Bool {
  @left < other.right and other.left < @right and @top < other.bottom and other.top < @bottom
}

// Whether the plot is clear of the box that has these corners, and of a margin round it.
internal spec fn Plot.misses(self, a: Point, b: Point, across: Int, down: Int) -> Bool {
  (a.x + across <= @left * square and b.x + across <= @left * square)
    or (a.x - across >= @right * square and b.x - across >= @right * square)
    or (a.y + down <= @top * square and b.y + down <= @top * square)
    or (a.y - down >= @bottom * square and b.y - down >= @bottom * square)
}

pub spec fn Plot.misses_line(self, line: [Point], reach: Int) -> Bool {
  every i in 1..line.size { @misses(line[i - 1], line[i], reach, reach) }
}

pub spec fn Plot.misses_rock(self, stones: Rock) -> Bool {
  every site: Site {
    if stones.has(site) {
      @misses(site.middle(), site.middle(), stone_reach, stone_reach)
    }
  }
}

internal spec fn Plot.misses_label(self, label: Label) -> Bool {
  @misses(label.middle, label.middle, labels.width / 2, labels.height / 2)
    and @misses_line(leader_of(label), leader_reach)
}

// The river, the lakes and their labels.
pub spec fn Plot.misses_water(self, river: River) -> Bool {
  @misses_line(river.points, channel_reach)
    and (every lake in river.lakes { @misses_line(lake.points, lake_reach) })
    and every label in river.labels { @misses_label(label) }
}

// Whether a year has no cutoff, and has no river, rock or label that's just moved on this plot.
pub spec fn Plot.is_left_alone(self, before: River, after: River) -> Bool {
  after.lakes.size == before.lakes.size
    and @misses_line(after.points, channel_reach)
    and @misses_rock(after.rock)
    and every i, label in after.labels { before.labels.get(i) == label or @misses_label(label) }
}

// Whether a spring, or a change of rock, may have brought anything onto this plot.
pub fn Plot.may_be_reached(self, before: River, after: River) -> Bool {
  claim if not result and after.has_lakes_of(before) and @misses_water(before) {
    @misses_water(after)
  }

  claim if not result and @misses_rock(before.rock) { @misses_rock(after.rock) }
  claim if @is_left_alone(before, after) { not result }

  @is_near_line(after.points, channel_reach)
    or (after.rock != before.rock and @touches(after.rock))
    or @is_near_lakes(after.lakes, before.lakes.size)
    or @gets_a_label(before, after)
}

// Whether a label that's new, or has just moved, is on this plot.
pub fn Plot.gets_a_label(self, before: River, after: River) -> Bool {
  for i, label in after.labels {
    if before.labels.get(i) == label { continue }
    (first, last) = label.corners()
    if @is_near(first, last, 0) or @is_near_line(leader_of(label), leader_reach) { return true }
  }

  false
}

fn Plot.touches(self, stones: Rock) -> Bool {
  claim result == not @misses_rock(stones)

  stones.sites().any(site => @is_near(site.middle(), site.middle(), stone_reach))
}

// A cutoff puts the land inside its loop on the other bank, so that counts as well as the shore.
fn Plot.is_near_lakes(self, lakes: [Frozen<Lake>], from: Size) -> Bool {
  claim if not result {
    every i in from..lakes.size { @misses_line(lakes[i].points, lake_reach) }
  }

  for i in from..lakes.size {
    (first, last) = corners_of(lakes[i].points, lakes[i].points[0])
    if @is_near(first, last, lake_reach) { return true }
  }

  false
}

// The corners of the smallest box that holds some points and one more.
fn corners_of(points: [Point], other: Point) -> (Point, Point) {
  claim every point in points + [other] {
    result.0.x <= point.x <= result.1.x and result.0.y <= point.y <= result.1.y
  }

  var first = other, last = other
  for point in points {
    first = Point { x: min(first.x, point.x), y: min(first.y, point.y) }
    last = Point { x: max(last.x, point.x), y: max(last.y, point.y) }
  }

  (first, last)
}

pub fn Plot.is_near_line(self, line: [Point], reach: u16) -> Bool {
  claim result == not @misses_line(line, reach)

  for i in 1..line.size {
    if @is_near(line[i - 1], line[i], reach) { return true }
  }

  false
}

fn Plot.is_near(self, a: Point, b: Point, reach: u16) -> Bool {
  max(a.x, b.x) + reach > @left * square
    and min(a.x, b.x) - reach < @right * square
    and max(a.y, b.y) + reach > @top * square
    and min(a.y, b.y) - reach < @bottom * square
}

// The squares that are near the line between two points.
internal fn plot_around(a: Point, b: Point, reach: u16) -> Plot {
  Plot {
    left: max(min(a.x, b.x) - reach, 0) / square,
    top: max(min(a.y, b.y) - reach, 0) / square,
    right: min(max(a.x, b.x) + reach + square - 1, map_width) / square,
    bottom: min(max(a.y, b.y) + reach + square - 1, map_height) / square,
  }
}

// A leader may be long and slanting, so it's charted in short pieces.
internal fn leader_of(label: Label) -> List<Point> {
  [label.anchor] + steps_to(label.middle, label.anchor)
}

fn steps_to(end: Point, start: Point) -> List<Point> {
  if point.are_joined(start, end) { return [end] }
  steps_to(start.halfway_to(end), start) + steps_to(end, start.halfway_to(end))
}
