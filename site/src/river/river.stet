// The river and its rules. Other files can propose changes, but only this one can make them.
import ../geometry/point { Point, are_joined, channel_width, lines_cross }
import ../labels/labeling
import ../labels/labels { Label }
import ./rock { Rock, Site, stone_radius, water_misses_stone }

part proofs/necks

// Any two neighbors on the river are close together, so it takes this many reaches to make a loop.
// A shorter one is a curl, and is cut off only if the river crosses itself there.
const shortest_loop = 10

// No point moves further than this in a year, which is too little to hop over a stone or a neck.
const longest_move = 200

// The points are kept about this far apart, so that each has room to move.
const shortest_reach = 300
const longest_reach = 640

// A loop that the river has abandoned. It runs from one side of its neck round to the other.
pub type Lake { pub readonly year: Int, pub readonly points: List<Point> }
  // Its neck was narrower than the channel.
  claim @points.size > 2 and are_joined(@points[0], @points[@points.size - 1])

pub type River {
  pub readonly source: Point,
  pub readonly mouth: Point,
  pub readonly points: List<Point>,
  pub readonly rock: Frozen<Rock>,
  pub readonly lakes: List<Frozen<Lake>> = [],
  // Where each lake's year is written.
  pub readonly labels: List<Label> = [],
  pub readonly year: Int,
}
  // The river is one unbroken line between its two ends.
  claim @points.size >= 2 and @points[0] == @source and @points[@points.size - 1] == @mouth
  claim every i in 1..@points.size { are_joined(@points[i - 1], @points[i]) }
  // It never enters rock.
  claim every point in @points { @rock.is_clear_of(point) }

// From bank to bank, no water touches a stone, at any place `part / whole` of the way down a reach.
pub proof fn channel_misses_rock(river: River, i: Int, site: Site, part: Int, whole: Int) {
  require 0 < i < river.points.size, river.rock.has(site), 0 <= part <= whole

  spec (a, b, stone) = (river.points[i - 1], river.points[i], site.middle())
  spec across = (whole - part) * a.x + part * b.x - whole * stone.x
  spec down = (whole - part) * a.y + part * b.y - whole * stone.y
  spec touching = whole * (stone_radius + channel_width / 2)
  claim across * across + down * down >= touching * touching

  water_misses_stone(a, b, site, part, whole)
}

pub spec fn is_unbroken(line: [Point]) -> Bool {
  every i in 1..line.size { are_joined(line[i - 1], line[i]) }
}

// Whether every loop of ten reaches or more has a neck that's at least as wide as the channel.
spec fn has_no_neck(line: [Point]) -> Bool {
  every from in 0..line.size {
    every to in from + 10..line.size { not are_joined(line[from], line[to]) }
  }
}

spec fn never_crosses(line: [Point]) -> Bool {
  every i in 1..line.size {
    every j in i + 1..line.size { not lines_cross(line[i - 1], line[i], line[j - 1], line[j]) }
  }
}

// Whether there's nothing left to cut off.
pub spec fn River.is_settled(self) -> Bool { has_no_neck(@points) and never_crosses(@points) }

// Whether this is what a spring may make of last year's river. Its points shift a little and are
// spaced out again, and then it loses just the loops that are this year's lakes.
pub spec fn River.follows(self, last: River) -> Bool {
  @year == last.year + 1
    and @has_lakes_of(last)
    and (every lake in @lakes[last.lakes.size..] { lake.year == @year })
    and is_spring(last.points, @points, @lakes[last.lakes.size..])
}

pub spec fn River.has_lakes_of(self, earlier: River) -> Bool {
  @lakes.size >= earlier.lakes.size and @lakes[..earlier.lakes.size] == earlier.lakes
}

spec fn is_spring(before: [Point], after: [Point], lakes: [Frozen<Lake>]) -> Bool {
  any shifted: List<Point> {
    any spaced: List<Point> {
      is_shifted(before, shifted) and is_respaced(shifted, spaced) and is_cut(spaced, after, lakes)
    }
  }
}

spec fn is_shifted(before: [Point], after: [Point]) -> Bool {
  after.size == before.size
    and every i in 0..after.size { after[i].squared_distance(before[i]) <= 200 * 200 }
}

// This is no way to lose a loop, since every old point is still in the water, or to gain one.
spec fn is_respaced(before: [Point], after: [Point]) -> Bool {
  (every point in before {
    any kept in after { kept.squared_distance(point) <= 300 * 300 }
  })
    and (every point in after {
      any known in before { are_joined(known, point) }
    })
}

// Whether one line comes from another by a cutoff for each of the lakes, and by nothing else.
pub spec fn is_cut(before: [Point], after: [Point], lakes: [Frozen<Lake>]) -> Bool {
  lake = lakes.last() else return after == before
  any between: List<Point> {
    is_cut(before, between, lakes[..lakes.size - 1])
      and any from in 0..between.size { is_cutoff(between, after, lake.points, from) }
  }
}

// Whether a line loses this loop, and goes straight across a neck that's narrower than the channel.
spec fn is_cutoff(before: [Point], after: [Point], lost: [Point], from: Int) -> Bool {
  to = from + lost.size - 1
  0 <= from
    and from + 2 <= to < before.size
    and lost == before[from..to + 1]
    and after == before[..from + 1] + before[to..]
    and before[from].squared_distance(before[to]) < channel_width * channel_width
    and (to - from >= 10 or not never_crosses(before))
}

// A river in open country. It's none if the points don't make an unbroken line.
pub fn River.along(points: [Point], year: Int) -> River? {
  claim (result is not none)
    == (points.size >= 2 and every i in 1..points.size { are_joined(points[i - 1], points[i]) })
  claim if result is some(river) {
    river.points == points
      and river.year == year
      and river.lakes.is_empty()
      and river.labels.is_empty()
      and river.rock.is_bare()
  }

  if points.size < 2 { return none }
  for i in 1..points.size {
    if not are_joined(points[i - 1], points[i]) { return none }
  }

  River { source: points[0], mouth: points[points.size - 1], points, rock: Frozen.of(Rock()), year }
}

// Lays a stone at each of the sites that's out of the water.
pub fn River.lay_rock(edit self, sites: [Site]) {
  claim identical(self, River { ..old self, rock: @rock })
  claim every site: Site {
    @rock.has(site) == ((old @rock).has(site) or (sites.has(site) and is_dry(site, @points)))
  }

  var rock = @rock.value
  for site in sites {
    if not rock.has(site) and is_dry(site, @points) { rock.set(site, true) }
  }

  @rock = Frozen.of(rock)
}

fn is_dry(site: Site, points: [Point]) -> Bool { points.all(point => site.is_clear_of(point)) }

pub fn River.clear_rock(edit self, sites: [Site]) {
  claim identical(self, River { ..old self, rock: @rock })
  claim every site: Site {
    @rock.has(site) == ((old @rock).has(site) and not sites.has(site))
  }

  var rock = @rock.value
  for site in sites { rock.set(site, false) }
  @rock = Frozen.of(rock)
}

// Lets a year go by, in which each point tries to move to its target.
pub fn River.pass_spring(edit self, targets: [Point]) {
  require targets.size == @points.size
  claim @source == old @source
    and @mouth == old @mouth
    and @rock == old @rock
    and @labels == old @labels
  claim @follows(old self) and @is_settled()

  @year += 1
  @drift(targets)
  @even_out()
  @cut_necks()
}

// Brings the labels up to date, once the year's necks have been cut.
pub fn River.place_labels(edit self) {
  proved require labeling.are_for(@labels, @lakes)
  claim identical(self, River { ..old self, labels: @labels })
  claim labeling.are_placed(@labels, @points, @lakes)
  claim labeling.stay_put(old @labels, @labels, @points, @lakes)

  @labels = labeling.for_year(@labels, @points, @lakes)
}

// A river that has come from a worker has its own copies of last year's rock and lakes. Sharing
// them again changes nothing, but takes far less memory, and makes years quick to compare.
pub fn River.share_with(edit self, last: River) {
  proved require @has_lakes_of(last)
  claim self == old self

  if @rock == last.rock { @rock = last.rock }
  @lakes = last.lakes + @lakes[last.lakes.size..]
}

// A point stays where it is if its move would break a rule.
fn River.drift(edit self, targets: [Point]) {
  require targets.size == @points.size
  claim identical(self, River { ..old self, points: @points }) and is_shifted(old @points, @points)

  for i in 1..@points.size - 1 {
    target = targets[i]
    if target.is_within(longest_move, @points[i])
        and are_joined(@points[i - 1], target)
        and are_joined(target, @points[i + 1])
        and @rock.leaves_room_at(target) {
      @points[i] = target
    }
  }
}

// Drops points where they're crowded, and adds them where the river has stretched.
fn River.even_out(edit self) {
  claim identical(self, River { ..old self, points: @points }) and is_respaced(old @points, @points)

  var spaced: List<Point> = [@source]
  for i in 1..@points.size {
    invariant every added in spaced {
      any known in @points { are_joined(known, added) }
    }

    invariant if i < @points.size {
      are_joined(spaced[spaced.size - 1], @points[i])
    } else {
      spaced.size >= 2 and spaced[spaced.size - 1] == @mouth
    }

    (last, point) = (spaced[spaced.size - 1], @points[i])
    is_crowded = last.is_within(shortest_reach, point)
    if is_crowded and i + 1 < @points.size and are_joined(last, @points[i + 1]) { continue }
    if not last.is_within(longest_reach, point) {
      middle = last.halfway_to(point)
      if @rock.leaves_room_at(middle) { spaced.push(middle) }
    }

    spaced.push(point)
  }

  @points = spaced
}

// Cuts off the loop between two of the river's points, if its neck is narrower than the channel.
fn River.cut_off(edit self, from: Size, to: Size) -> ignorable Bool {
  require from + 2 <= to < @points.size
  proved require to - from >= shortest_loop or closes_curl(@points, from, to)
  claim result == are_joined(old @points[from], old @points[to])
  claim if not result { identical(self, old self) }
  claim identical(self, River { ..old self, points: @points, lakes: @lakes })

  // The river loses the loop and nothing else, and that loop becomes the one new lake.
  claim if result { @points == (old @points)[..from + 1] + (old @points)[to..] }
  claim if result {
    @lakes.size == old @lakes.size + 1 and @lakes[..@lakes.size - 1] == old @lakes
  }

  claim if result { @lakes[@lakes.size - 1].year == @year }
  claim if result {
    @lakes[@lakes.size - 1].points == (old @points)[from..to + 1]
  }

  if not are_joined(@points[from], @points[to]) { return false }
  @lakes.push(Frozen.of(Lake { year: @year, points: @points[from..to + 1] }))
  @points.remove_range(from + 1, to)
  true
}

// Breaks through every neck that's narrower than the channel.
pub fn River.cut_necks(edit self) {
  claim identical(self, River { ..old self, points: @points, lakes: @lakes })
  claim is_cut(old @points, @points, @lakes[old @lakes.size..]) and @is_settled()

  // The old lakes stay as they were, and the new ones have this year.
  claim @lakes.size >= old @lakes.size and @lakes[..old @lakes.size] == old @lakes
  claim every i in old @lakes.size..@lakes.size { @lakes[i].year == @year }

  // No water goes missing. What leaves the river is in a lake.
  claim every point in old @points {
    @points.has(point) or any i in old @lakes.size..@lakes.size { @lakes[i].points.has(point) }
  }

  // No water is counted twice, so there's no lake without a cutoff. A neck's two points are in
  // both.
  claim old @points.size
    == @points.size + @lakes[old @lakes.size..].sum(lake => lake.points.size - 2)

  // A cutoff makes a new reach, which may cross another, so the search starts over after each.
  while (first_neck(@points) else first_curl(@points)) is some((from, to)) {
    // The cutoffs so far are the new lakes so far.
    invariant is_cut(old @points, @points, @lakes[old @lakes.size..])

    spec (between, earlier) = (@points, @lakes)
    @cut_off(from, to)
    prove if @lakes.size > earlier.size {
      is_cutoff(between, @points, @lakes[@lakes.size - 1].points, from)
    }

    prove if @lakes.size > earlier.size {
      @lakes[old @lakes.size..][..@lakes.size - old @lakes.size - 1] == earlier[old @lakes.size..]
    }
  }

  proof crossing_is_found(@points)
}

fn first_neck(points: [Point]) -> (Size, Size)? {
  claim if result is some((from, to)) { from + shortest_loop <= to < points.size }
  claim if result is none and is_unbroken(points) { has_no_neck(points) }

  for from in 0..points.size {
    if far_side_of_neck(points, from) is some(to) { return (from, to) }
  }

  none
}

// The neck of the first short loop in which the river crosses itself.
fn first_curl(points: [Point]) -> (Size, Size)? {
  claim if result is some((from, to)) {
    from + 2 <= to < points.size and closes_curl(points, from, to)
  }

  claim if result is none { has_no_curl(points) }

  for from in 0..points.size {
    for to in from + 2..min(from + shortest_loop, points.size) {
      if are_joined(points[from], points[to]) and closes_curl(points, from, to) {
        return (from, to)
      }
    }
  }

  none
}

spec fn has_no_curl(line: [Point]) -> Bool {
  every from in 0..line.size {
    every to in from + 2..min(from + shortest_loop, line.size) {
      not (are_joined(line[from], line[to]) and closes_curl(line, from, to))
    }
  }
}

// Whether the reaches that leave two points cross, or the reaches that arrive at them do.
fn closes_curl(points: [Point], from: Size, to: Size) -> Bool {
  require from < to < points.size

  (a, b) = (points[from], points[to])
  (to + 1 < points.size and lines_cross(a, points[from + 1], b, points[to + 1]))
    or (from > 0 and lines_cross(points[from - 1], a, points[to - 1], b))
}

// The point furthest downstream that's across a neck from this one.
fn far_side_of_neck(points: [Point], from: Size) -> Size? {
  require from < points.size
  claim if result is some(to) { from + shortest_loop <= to < points.size }
  claim if result is none and is_unbroken(points) {
    every to in from + shortest_loop..points.size { not are_joined(points[from], points[to]) }
  }

  var to = points.size - 1
  while to >= from + shortest_loop {
    if are_joined(points[from], points[to]) { return to }

    // The points that are skipped are too few reaches from this one to be across a neck.
    prove every i in 0..to {
      if is_unbroken(points) and to - i < points[from].fewest_reaches_to(points[to]) {
        not are_joined(points[from], points[i])
      }
    } by {
      spans_at_most(points, i, to)
      joined_are_near(points[from], points[i])
    }

    to -= max(1, points[from].fewest_reaches_to(points[to]))
  }

  none
}
