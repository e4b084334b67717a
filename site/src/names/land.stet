// A chart of what covers each square of the map, as one country's name sees it.
//
// A square counts as covered if anything might reach into it, so one that's open is open all over.
import ../geometry/banks { Bank }
import ../geometry/point { Point }
import ../labels/labels { Label }
import ../poster/ink { border_reach, channel_reach, lake_reach, leader_reach, stone_reach }
import ../river/river { Lake, River }
import ../river/rock { Rock }
import ./plot { Plot, columns, leader_of, plot_around, rows, square }

part proofs/land

// A name that's put right beside the river would soon have to move again.
const cramped_reach = 2500
const pinched_reach = 1500
const brink_reach = 850

// A name looks cramped within this many squares of the frame.
const verge = 6

// These go from the best place for a name to the worst.
pub type Cover =
  | open
  // These three are open land too, closer and closer to the river. The first is also by the frame.
  | cramped
  | pinched
  | brink
  // An old channel, its pale ground, hatching or rock.
  | marked
  // The river, a lake or a lake's label.
  | water
  // The border, or the other country.
  | abroad
  | other_name

pub fn Cover.is_no_worse_than(self, other: Cover) -> Bool { Int(self) <= Int(other) }

pub type Land { bank: Bank, covers: List<Cover> }
  claim @covers.size == columns * rows

// A country with nothing on it yet.
pub fn Land.new(border: [Point], bank: Bank) -> Land {
  claim every plot: Plot {
    if result.is_free_of(plot, :abroad) { plot.misses_line(border, border_reach) }
  }

  var land = Land { bank, covers: List.filled(columns * rows, Cover.open) }
  for edge in [
    Plot { left: 0, top: 0, right: columns, bottom: verge },
    Plot { left: 0, top: rows - verge, right: columns, bottom: rows },
    Plot { left: 0, top: 0, right: verge, bottom: rows },
    Plot { left: columns - verge, top: 0, right: columns, bottom: rows },
  ] {
    land.cover(edge, :cramped)
  }

  land.cover_far_bank(border, :abroad)
  land.cover_line(border, border_reach, :abroad)
  land
}

pub fn Land.add_old_channel(edit self, channel: [Point]) {
  claim @keeps_all_of(old self)
  claim every plot: Plot {
    if @is_free_of(plot, :marked) { plot.misses_line(channel, channel_reach) }
  }

  @cover_line(channel, channel_reach, :marked)
}

// Adds a year's river, with its hatching, its lakes and its rock.
pub fn Land.add_present(edit self, river: River) {
  claim @keeps_all_of(old self)
  claim every plot: Plot {
    if @is_free_of(plot, :marked) { plot.misses_rock(river.rock) }
  }

  claim every plot: Plot {
    if @is_free_of(plot, :water) { plot.misses_water(river) }
  }

  for i in 0..river.points.size by 4 {
    @cover(plot_around(river.points[i], river.points[i], cramped_reach), :cramped)
  }

  @cover_line(river.points, pinched_reach, :pinched)
  @cover_line(river.points, brink_reach, :brink)
  @cover_far_bank(river.points, :marked)
  @cover_rock(river.rock)
  @cover_line(river.points, channel_reach, :water)
  @cover_lakes(river.lakes)
  @cover_labels(river.labels)
}

fn Land.cover_rock(edit self, stones: Rock) {
  claim @keeps_all_of(old self)
  claim every plot: Plot {
    if @is_free_of(plot, :marked) { plot.misses_rock(stones) }
  }

  middles = stones.sites().map(site => site.middle())
  for i, stone in middles {
    invariant every plot: Plot {
      if @is_free_of(plot, :marked) {
        every done in middles[..i] { plot.misses(done, done, stone_reach, stone_reach) }
      }
    }

    @cover(plot_around(stone, stone, stone_reach), :marked)
  }
}

fn Land.cover_lakes(edit self, lakes: [Frozen<Lake>]) {
  claim @keeps_all_of(old self)
  claim every plot: Plot {
    if @is_free_of(plot, :water) {
      every lake in lakes { plot.misses_line(lake.points, lake_reach) }
    }
  }

  for lake in lakes { @cover_line(lake.points, lake_reach, :water) }
}

fn Land.cover_labels(edit self, placed: [Label]) {
  claim @keeps_all_of(old self)
  claim every plot: Plot {
    if @is_free_of(plot, :water) {
      every label in placed { plot.misses_label(label) }
    }
  }

  for label in placed { @cover_label(label) }
}

// Where two things meet, the worse one counts.
pub fn Land.cover(edit self, plot: Plot, cover: Cover) {
  claim @keeps_all_of(old self)
  claim every other: Plot {
    if @is_free_of(other, cover) and plot.has_squares() { not other.overlaps(plot) }
  }

  for row in plot.top..plot.bottom {
    for i in row * columns + plot.left..row * columns + plot.right {
      if @covers[i].is_no_worse_than(cover) { @covers[i] = cover }
    }
  }

  prove every other: Plot {
    if @is_free_of(other, cover) and plot.has_squares() { not other.overlaps(plot) }
  } by {
    stays_apart(self, plot, other, cover, max(plot.left, other.left), max(plot.top, other.top))
  }
}

fn Land.cover_line(edit self, line: [Point], reach: u16, cover: Cover) {
  proved require reach > 0
  claim @keeps_all_of(old self)
  claim every plot: Plot {
    if @is_free_of(plot, cover) { plot.misses_line(line, reach) }
  }

  for i in 1..line.size { @cover(plot_around(line[i - 1], line[i], reach), cover) }
}

// Covers each square whose middle is across a line from this country's bank.
fn Land.cover_far_bank(edit self, line: [Point], cover: Cover) {
  claim @keeps_all_of(old self)

  polygon = banks.outline(line, @bank.opposite())
  var crossings = List.filled(rows, List<Int>())
  for i, a in polygon {
    b = polygon[(i + 1) % polygon.size]
    for row in first_square_from(min(a.y, b.y))..first_square_from(max(a.y, b.y)) {
      x = a.x + (b.x - a.x) * (row * square + square / 2 - a.y) / (b.y - a.y)
      crossings[row].push(first_square_from(x))
    }
  }

  for row, sides in crossings {
    for pair in sides.sorted().chunks(2) {
      @cover(Plot { left: pair[0], top: row, right: pair[1], bottom: row + 1 }, cover)
    }
  }
}

fn first_square_from(meters: Int) -> Int { (meters + square / 2 - 1) / square }

fn Land.cover_label(edit self, label: Label) {
  claim @keeps_all_of(old self)
  claim every plot: Plot {
    if @is_free_of(plot, :water) { plot.misses_label(label) }
  }

  (first, last) = label.corners()
  @cover(plot_around(first, last, 0), :water)
  @cover_line(leader_of(label), leader_reach, :water)
}

internal fn Land.at(self, column: Int, row: Int) -> Cover { @covers[row * columns + column] }

// Whether none of a plot's squares is worse than `worst`.
pub spec fn Land.allows(self, plot: Plot, worst: Cover) -> Bool {
  every row in plot.top..plot.bottom {
    every column in plot.left..plot.right { @at(column, row).is_no_worse_than(worst) }
  }
}

// Whether all of a plot's squares are better than this cover.
pub spec fn Land.is_free_of(self, plot: Plot, cover: Cover) -> Bool {
  plot.has_squares() and every row in plot.top..plot.bottom {
    every column in plot.left..plot.right { not cover.is_no_worse_than(@at(column, row)) }
  }
}

// Whether this chart still shows all that an earlier one did.
pub spec fn Land.keeps_all_of(self, earlier: Land) -> Bool {
  every plot: Plot {
    every cover: Cover {
      if @is_free_of(plot, cover) { earlier.is_free_of(plot, cover) }
    }
  }
}

pub fn Land.worst_in(self, plot: Plot) -> Cover {
  claim every cover: Cover { result.is_no_worse_than(cover) == @allows(plot, cover) }

  var worst = Cover.open
  for row in plot.top..plot.bottom {
    for column in plot.left..plot.right {
      if worst.is_no_worse_than(@at(column, row)) { worst = @at(column, row) }
    }
  }

  worst
}
