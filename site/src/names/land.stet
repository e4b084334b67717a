// What covers each part of the map, as one country's name sees it.
//
// The map is divided into small squares. A square counts as covered if anything might reach into
// it, so a square that's open is open all over.
import ../geometry/banks { Bank }
import ../geometry/point { Point, map_height, map_width }
import ../labels/labels { Label }
import ../poster/ink { border_reach, channel_reach, lake_reach, leader_reach, stone_reach }
import ../river/river { Lake, River }
import ../river/rock { Rock, Site }

// In meters.
pub const square = 250

const columns = map_width / square
const rows = map_height / square

// A name that's put right beside the river would soon have to move again.
const cramped_reach = 2500
const pinched_reach = 1500
const brink_reach = 850

// A name looks cramped within this many squares of the frame.
const verge = 6

// These go from the best place for a name to the worst.
pub type Cover =
  | open
  // These three are open land too, closer and closer to the river. The first is also by the frame.
  | cramped
  | pinched
  | brink
  // An old channel, its pale ground, hatching or rock.
  | marked
  // The river, a lake or a lake's label.
  | water
  // The border, or the other country.
  | abroad
  | other_name

pub fn Cover.is_no_worse_than(self, other: Cover) -> Bool { Int(self) <= Int(other) }

// A block of squares inside the frame. `right` and `bottom` are just past its last ones.
pub data Plot { left: Int, top: Int, right: Int, bottom: Int }
  where 0 <= left <= right <= columns and 0 <= top <= bottom <= rows

pub fn Plot.has_size(self, width: Int, height: Int) -> Bool {
  @right - @left == width and @bottom - @top == height
}

pub spec fn Plot.has_squares(self) -> Bool { @left < @right and @top < @bottom }

pub fn Plot.overlaps(self, other: Plot) -> Bool {
  @left < other.right and other.left < @right and @top < other.bottom and other.top < @bottom
}

// Whether the plot is clear of the box that has these corners, and of a margin round it.
spec fn Plot.misses(self, a: Point, b: Point, across: Int, down: Int) -> Bool {
  (a.x + across <= @left * square and b.x + across <= @left * square)
    or (a.x - across >= @right * square and b.x - across >= @right * square)
    or (a.y + down <= @top * square and b.y + down <= @top * square)
    or (a.y - down >= @bottom * square and b.y - down >= @bottom * square)
}

pub spec fn Plot.misses_line(self, line: [Point], reach: Int) -> Bool {
  every i in 1..line.size { @misses(line[i - 1], line[i], reach, reach) }
}

pub spec fn Plot.misses_rock(self, stones: Rock) -> Bool {
  every site: Site {
    if stones.has(site) {
      @misses(site.middle(), site.middle(), stone_reach, stone_reach)
    }
  }
}

spec fn Plot.misses_label(self, label: Label) -> Bool {
  @misses(label.middle, label.middle, labels.width / 2, labels.height / 2)
    and @misses_line(leader_of(label), leader_reach)
}

// The river, the lakes and their labels.
pub spec fn Plot.misses_water(self, river: River) -> Bool {
  @misses_line(river.points, channel_reach)
    and (every lake in river.lakes { @misses_line(lake.points, lake_reach) })
    and every label in river.labels { @misses_label(label) }
}

// Whether a year has no cutoff, and has no river, rock or label that's just moved on this plot.
pub spec fn Plot.is_left_alone(self, before: River, after: River) -> Bool {
  after.lakes.size == before.lakes.size
    and @misses_line(after.points, channel_reach)
    and @misses_rock(after.rock)
    and every i, label in after.labels { before.labels.get(i) == label or @misses_label(label) }
}

// Whether a spring, or a change of rock, may have brought anything onto this plot.
pub fn Plot.may_be_reached(self, before: River, after: River) -> Bool {
  claim if not result and after.has_lakes_of(before) and @misses_water(before) {
    @misses_water(after)
  }

  claim if not result and @misses_rock(before.rock) { @misses_rock(after.rock) }
  claim if @is_left_alone(before, after) { not result }

  @is_near_line(after.points, channel_reach)
    or (after.rock != before.rock and @touches(after.rock))
    or @is_near_lakes(after.lakes, before.lakes.size)
    or @gets_a_label(before, after)
}

// Whether a label that's new, or has just moved, is on this plot.
pub fn Plot.gets_a_label(self, before: River, after: River) -> Bool {
  for i, label in after.labels {
    if before.labels.get(i) == label { continue }
    (first, last) = label.corners()
    if @is_near(first, last, 0) or @is_near_line(leader_of(label), leader_reach) { return true }
  }

  false
}

fn Plot.touches(self, stones: Rock) -> Bool {
  claim result == not @misses_rock(stones)

  stones.sites().any(site => @is_near(site.middle(), site.middle(), stone_reach))
}

// A cutoff puts the land inside its loop on the other bank, so that counts as well as the shore.
fn Plot.is_near_lakes(self, lakes: [Frozen<Lake>], from: Size) -> Bool {
  claim if not result {
    every i in from..lakes.size { @misses_line(lakes[i].points, lake_reach) }
  }

  for i in from..lakes.size {
    (first, last) = corners_of(lakes[i].points, lakes[i].points[0])
    if @is_near(first, last, lake_reach) { return true }
  }

  false
}

// The corners of the smallest box that holds some points and one more.
fn corners_of(points: [Point], other: Point) -> (Point, Point) {
  claim every point in points + [other] {
    result.0.x <= point.x <= result.1.x and result.0.y <= point.y <= result.1.y
  }

  var first = other, last = other
  for point in points {
    first = Point { x: min(first.x, point.x), y: min(first.y, point.y) }
    last = Point { x: max(last.x, point.x), y: max(last.y, point.y) }
  }

  (first, last)
}

pub fn Plot.is_near_line(self, line: [Point], reach: u16) -> Bool {
  claim result == not @misses_line(line, reach)

  for i in 1..line.size {
    if @is_near(line[i - 1], line[i], reach) { return true }
  }

  false
}

fn Plot.is_near(self, a: Point, b: Point, reach: u16) -> Bool {
  max(a.x, b.x) + reach > @left * square
    and min(a.x, b.x) - reach < @right * square
    and max(a.y, b.y) + reach > @top * square
    and min(a.y, b.y) - reach < @bottom * square
}

// The squares that are near the line between two points.
fn plot_around(a: Point, b: Point, reach: u16) -> Plot {
  Plot {
    left: max(min(a.x, b.x) - reach, 0) / square,
    top: max(min(a.y, b.y) - reach, 0) / square,
    right: min(max(a.x, b.x) + reach + square - 1, map_width) / square,
    bottom: min(max(a.y, b.y) + reach + square - 1, map_height) / square,
  }
}

pub type Land { bank: Bank, covers: List<Cover> }
  claim @covers.size == columns * rows

// A country with nothing on it yet.
pub fn Land.new(border: [Point], bank: Bank) -> Land {
  claim every plot: Plot {
    if result.is_free_of(plot, :abroad) { plot.misses_line(border, border_reach) }
  }

  var land = Land { bank, covers: List.filled(columns * rows, Cover.open) }
  for edge in [
    Plot { left: 0, top: 0, right: columns, bottom: verge },
    Plot { left: 0, top: rows - verge, right: columns, bottom: rows },
    Plot { left: 0, top: 0, right: verge, bottom: rows },
    Plot { left: columns - verge, top: 0, right: columns, bottom: rows },
  ] {
    land.cover(edge, :cramped)
  }

  land.cover_far_bank(border, :abroad)
  land.cover_line(border, border_reach, :abroad)
  land
}

pub fn Land.add_old_channel(edit self, channel: [Point]) {
  claim @keeps_all_of(old self)
  claim every plot: Plot {
    if @is_free_of(plot, :marked) { plot.misses_line(channel, channel_reach) }
  }

  @cover_line(channel, channel_reach, :marked)
}

// Adds a year's river, with its hatching, its lakes and its rock.
pub fn Land.add_present(edit self, river: River) {
  claim @keeps_all_of(old self)
  claim every plot: Plot {
    if @is_free_of(plot, :marked) { plot.misses_rock(river.rock) }
  }

  claim every plot: Plot {
    if @is_free_of(plot, :water) { plot.misses_water(river) }
  }

  for i in 0..river.points.size by 4 {
    @cover(plot_around(river.points[i], river.points[i], cramped_reach), :cramped)
  }

  @cover_line(river.points, pinched_reach, :pinched)
  @cover_line(river.points, brink_reach, :brink)
  @cover_far_bank(river.points, :marked)
  @cover_rock(river.rock)
  @cover_line(river.points, channel_reach, :water)
  @cover_lakes(river.lakes)
  @cover_labels(river.labels)
}

fn Land.cover_rock(edit self, stones: Rock) {
  claim @keeps_all_of(old self)
  claim every plot: Plot {
    if @is_free_of(plot, :marked) { plot.misses_rock(stones) }
  }

  middles = stones.sites().map(site => site.middle())
  for i, stone in middles {
    invariant every plot: Plot {
      if @is_free_of(plot, :marked) {
        every done in middles[..i] { plot.misses(done, done, stone_reach, stone_reach) }
      }
    }

    @cover(plot_around(stone, stone, stone_reach), :marked)
  }
}

fn Land.cover_lakes(edit self, lakes: [Frozen<Lake>]) {
  claim @keeps_all_of(old self)
  claim every plot: Plot {
    if @is_free_of(plot, :water) {
      every lake in lakes { plot.misses_line(lake.points, lake_reach) }
    }
  }

  for lake in lakes { @cover_line(lake.points, lake_reach, :water) }
}

fn Land.cover_labels(edit self, placed: [Label]) {
  claim @keeps_all_of(old self)
  claim every plot: Plot {
    if @is_free_of(plot, :water) {
      every label in placed { plot.misses_label(label) }
    }
  }

  for label in placed { @cover_label(label) }
}

// Where two things meet, the worse one counts.
pub fn Land.cover(edit self, plot: Plot, cover: Cover) {
  claim @keeps_all_of(old self)
  claim every other: Plot {
    if @is_free_of(other, cover) and plot.has_squares() { not other.overlaps(plot) }
  }

  for row in plot.top..plot.bottom {
    for i in row * columns + plot.left..row * columns + plot.right {
      if @covers[i].is_no_worse_than(cover) { @covers[i] = cover }
    }
  }

  prove every other: Plot {
    if @is_free_of(other, cover) and plot.has_squares() { not other.overlaps(plot) }
  } by {
    stays_apart(self, plot, other, cover, max(plot.left, other.left), max(plot.top, other.top))
  }
}

proof fn stays_apart(land: Land, covered: Plot, free: Plot, cover: Cover, column: Int, row: Int) {
  require land.is_free_of(free, cover)
  require every r in covered.top..covered.bottom {
    every c in covered.left..covered.right { cover.is_no_worse_than(land.at(c, r)) }
  }

  claim not (covered.left <= column < covered.right
    and covered.top <= row < covered.bottom
    and free.left <= column < free.right
    and free.top <= row < free.bottom)
}

fn Land.cover_line(edit self, line: [Point], reach: u16, cover: Cover) {
  proved require reach > 0
  claim @keeps_all_of(old self)
  claim every plot: Plot {
    if @is_free_of(plot, cover) { plot.misses_line(line, reach) }
  }

  for i in 1..line.size { @cover(plot_around(line[i - 1], line[i], reach), cover) }
}

// Covers each square whose middle is across a line from this country's bank.
fn Land.cover_far_bank(edit self, line: [Point], cover: Cover) {
  claim @keeps_all_of(old self)

  polygon = banks.outline(line, @bank.opposite())
  var crossings = List.filled(rows, List<Int>())
  for i, a in polygon {
    b = polygon[(i + 1) % polygon.size]
    for row in first_square_from(min(a.y, b.y))..first_square_from(max(a.y, b.y)) {
      x = a.x + (b.x - a.x) * (row * square + square / 2 - a.y) / (b.y - a.y)
      crossings[row].push(first_square_from(x))
    }
  }

  for row, sides in crossings {
    for pair in sides.sorted().chunks(2) {
      @cover(Plot { left: pair[0], top: row, right: pair[1], bottom: row + 1 }, cover)
    }
  }
}

fn first_square_from(meters: Int) -> Int { (meters + square / 2 - 1) / square }

fn Land.cover_label(edit self, label: Label) {
  claim @keeps_all_of(old self)
  claim every plot: Plot {
    if @is_free_of(plot, :water) { plot.misses_label(label) }
  }

  (first, last) = label.corners()
  @cover(plot_around(first, last, 0), :water)
  @cover_line(leader_of(label), leader_reach, :water)
}

// A leader may be long and slanting, so it's charted in short pieces.
fn leader_of(label: Label) -> List<Point> { [label.anchor] + steps_to(label.middle, label.anchor) }

fn steps_to(end: Point, start: Point) -> List<Point> {
  if point.are_joined(start, end) { return [end] }
  steps_to(start.halfway_to(end), start) + steps_to(end, start.halfway_to(end))
}

fn Land.at(self, column: Int, row: Int) -> Cover { @covers[row * columns + column] }

// Whether none of a plot's squares is worse than `worst`.
pub spec fn Land.allows(self, plot: Plot, worst: Cover) -> Bool {
  every row in plot.top..plot.bottom {
    every column in plot.left..plot.right { @at(column, row).is_no_worse_than(worst) }
  }
}

// Whether all of a plot's squares are better than this cover.
pub spec fn Land.is_free_of(self, plot: Plot, cover: Cover) -> Bool {
  plot.has_squares() and every row in plot.top..plot.bottom {
    every column in plot.left..plot.right { not cover.is_no_worse_than(@at(column, row)) }
  }
}

// Whether this chart still shows all that an earlier one did.
pub spec fn Land.keeps_all_of(self, earlier: Land) -> Bool {
  every plot: Plot {
    every cover: Cover {
      if @is_free_of(plot, cover) { earlier.is_free_of(plot, cover) }
    }
  }
}

pub fn Land.worst_in(self, plot: Plot) -> Cover {
  claim every cover: Cover { result.is_no_worse_than(cover) == @allows(plot, cover) }

  var worst = Cover.open
  for row in plot.top..plot.bottom {
    for column in plot.left..plot.right {
      if worst.is_no_worse_than(@at(column, row)) { worst = @at(column, row) }
    }
  }

  worst
}

// Whether a column is good from `top` to just above `bottom`, and is no longer so further up.
spec fn Land.is_run(self, column: Int, top: Int, bottom: Int, worst: Cover) -> Bool {
  0 <= top <= bottom
    and (top == 0 or not @at(column, top - 1).is_no_worse_than(worst))
    and every row in top..bottom { @at(column, row).is_no_worse_than(worst) }
}

// Of the plots of this size that have nothing worse than `worst`, the one that's nearest a point.
pub fn Land.room_for(self, width: Int, height: Int, worst: Cover, near: Point) -> Plot? {
  require width > 0, height > 0
  claim if result is some(plot) { plot.has_size(width, height) and @allows(plot, worst) }
  claim if result is none {
    every plot: Plot { not (plot.has_size(width, height) and @allows(plot, worst)) }
  }

  var best: Plot? = none
  var least_distance = 0

  // In each column, the first row of the unbroken run of good squares that has got this far.
  var tops = List.filled(columns, 0)
  for row in 0..rows {
    invariant every c in 0..columns { @is_run(c, tops[c], row, worst) }

    // The first of the unbroken run of columns that are tall enough.
    var left = 0
    for column in 0..columns {
      invariant tops.size == columns and 0 <= left <= column
      invariant every c in left..column { row + 1 - tops[c] >= height }
      invariant left == 0 or row + 1 - tops[left - 1] < height
      invariant every plot: Plot {
        if best is none
            and plot.has_size(width, height)
            and (plot.bottom <= row or (plot.bottom == row + 1 and plot.right <= column)) {
          not @allows(plot, worst)
        }
      }

      if not @at(column, row).is_no_worse_than(worst) { tops[column] = row + 1 }
      if row + 1 - tops[column] < height { left = column + 1 }
      if column + 1 - left < width {
        // A plot that ended here would take in the bad square at the top of the short column.
        prove every plot: Plot {
          if plot.has_size(width, height) and plot.bottom == row + 1 and plot.right == column + 1 {
            not @allows(plot, worst)
          }
        } by {
          spoils(self, plot, left - 1, tops[max(left - 1, 0)] - 1, worst)
        }

        continue
      }

      (right, bottom) = (column + 1, row + 1)
      across = (2 * right - width) * square / 2 - near.x
      down = (2 * bottom - height) * square / 2 - near.y
      distance = across * across + down * down
      if best is none or distance < least_distance {
        best = Plot { left: right - width, top: bottom - height, right, bottom }
        least_distance = distance
      }
    }
  }

  best
}

proof fn spoils(land: Land, plot: Plot, column: Int, row: Int, worst: Cover) {
  claim if plot.left <= column < plot.right
      and plot.top <= row < plot.bottom
      and land.allows(plot, worst) {
    land.at(column, row).is_no_worse_than(worst)
  }
}
