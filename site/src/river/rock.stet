// Rock is made of round stones, which stand on a grid and overlap their neighbors.
import ../geometry/point { Point, are_joined, channel_width, map_height, map_width }
import ../geometry/vector { Vector }

pub const stone_spacing = 500
pub const stone_radius = 400
pub const columns = map_width / stone_spacing + 1
pub const rows = map_height / stone_spacing + 1

// The river's points keep this far from the middle of each stone. `water_misses_stone` shows that
// it's far enough for the whole channel.
const clearance = 965

// A brush with less of a radius than this could cross the river and not reach its banks.
pub const smallest_brush = 1500

pub type Column = Int where 0 <= it < columns
pub type Row = Int where 0 <= it < rows

// A place where a stone can stand.
pub data Site { column: Column, row: Row }

pub fn Site.middle(self) -> Point {
  Point { x: @column * stone_spacing, y: @row * stone_spacing }
}

pub fn Site.is_clear_of(self, point: Point) -> Bool {
  @middle().squared_distance(point) >= clearance * clearance
}

fn Site.index(self) -> Int { @row * columns + @column }

pub type Rock { stones: List<Bool> }
  claim @stones.size == columns * rows

pub fn Rock.new() -> Rock {
  claim every site: Site { not result.has(site) }

  Rock { stones: List.filled(columns * rows, false) }
}

pub fn Rock.has(self, site: Site) -> Bool { @stones[site.index()] }

pub spec fn Rock.is_bare(self) -> Bool {
  every site: Site { not @has(site) }
}

// The sites that have a stone.
pub fn Rock.sites(self) -> List<Site> {
  claim every site: Site { result.has(site) == @has(site) }

  var found = List<Site>()
  for row in 0..rows {
    for column in 0..columns {
      if @has(Site { column, row }) { found.push(Site { column, row }) }
    }
  }

  found
}

pub fn Rock.has_all_of(self, other: Rock) -> Bool {
  claim if result {
    every site: Site {
      if other.has(site) { @has(site) }
    }
  }

  @stones.size.all_below(i => @stones[i] or not other.stones[i])
}

pub fn Rock.set(edit self, site: Site, is_stone: Bool) {
  claim @has(site) == is_stone
  claim every other: Site { other == site or @has(other) == (old self).has(other) }

  @stones[site.index()] = is_stone
}

// Where each run of sites that differ from the other rock's begins and ends, in reading order.
pub fn Rock.changes_from(self, other: Rock) -> List<u16> {
  claim every site: Site { site.is_in_runs(result) == (@has(site) != other.has(site)) }

  var edges = List<u16>()
  if self == other { return edges }
  for i in 0..@stones.size {
    invariant every edge in edges { edge < i }
    invariant every k in 0..i {
      (edges.count(edge => edge <= k) % 2 == 1) == (@stones[k] != other.stones[k])
    }

    is_in_run = edges.size % 2 == 1
    if (@stones[i] != other.stones[i]) != is_in_run { edges.push(u16(i)) }
  }

  edges
}

pub spec fn Site.is_in_runs(self, edges: [u16]) -> Bool {
  edges.count(edge => edge <= @index()) % 2 == 1
}

pub proof fn sites_decide(one: Rock, other: Rock) {
  require every site: Site { one.has(site) == other.has(site) }
  claim one == other

  prove every i in 0..columns * rows { one.stones[i] == other.stones[i] } by {
    spec site = Site { column: i % columns, row: i / columns }
    prove site.index() == i and one.has(site) == other.has(site)
  }
}

// The sites in the runs that `changes_from` gave.
pub fn changed_sites(edges: [u16]) -> List<Site> {
  var sites = List<Site>(), passed = 0
  if edges.is_empty() { return sites }
  for i in 0..columns * rows {
    if edges.get(passed) == u16(i) { passed += 1 }
    if passed % 2 == 1 { sites.push(Site { column: i % columns, row: i / columns }) }
  }

  sites
}

pub spec fn Rock.is_clear_of(self, point: Point) -> Bool {
  every site: Site {
    if @has(site) { site.is_clear_of(point) }
  }
}

// Whether the river may pass through a point. Only the stones nearby have to be looked at.
pub fn Rock.leaves_room_at(self, point: Point) -> Bool {
  claim result == @is_clear_of(point)

  (top, bottom) = (nearest(point.y - clearance, rows), nearest(point.y + clearance, rows))
  (left, right) = (nearest(point.x - clearance, columns), nearest(point.x + clearance, columns))
  prove every site: Site {
    (top <= site.row <= bottom and left <= site.column <= right) or site.is_clear_of(point)
  } by {
    distant_site_is_clear(site, point)
  }

  for row in top..=bottom {
    for column in left..=right {
      invariant every site: Site {
        if site.row == row and site.column < column and @has(site) { site.is_clear_of(point) }
      }

      nearby = Site { column, row }
      if @has(nearby) and not nearby.is_clear_of(point) { return false }
    }
  }

  true
}

proof fn distant_site_is_clear(site: Site, point: Point) {
  claim if (site.middle().x - point.x).abs() >= clearance { site.is_clear_of(point) }
  claim if (site.middle().y - point.y).abs() >= clearance { site.is_clear_of(point) }
}

// The sites that a round brush covers as it goes straight from one place to another. Either may be
// off the map.
pub fn sites_along(from: Vector, to: Vector, radius: u16) -> List<Site> {
  (a, b) = (from.point(), to.point())
  (left, right) = (min(a.x, b.x) - radius, max(a.x, b.x) + radius)
  (top, bottom) = (min(a.y, b.y) - radius, max(a.y, b.y) + radius)
  var sites = List<Site>()
  for row in nearest(top, rows)..=nearest(bottom, rows) {
    for column in nearest(left, columns)..=nearest(right, columns) {
      site = Site { column, row }
      distance = Vector.at(site.middle()).distance_to_line(from, to)
      if distance <= F64(radius) { sites.push(site) }
    }
  }

  sites
}

// The grid line at or before a position, of the `count` that are on the map.
fn nearest(meters: Int, count: Int) -> Int { (meters / stone_spacing).clamp(0, count - 1) }

// If two joined points are clear of a stone, so is all the water between them, out to both banks.
// This is about the place `part / whole` of the way from a to b, with distances scaled by `whole`.
pub proof fn water_misses_stone(a: Point, b: Point, site: Site, part: Int, whole: Int) {
  require are_joined(a, b), site.is_clear_of(a), site.is_clear_of(b), 0 <= part <= whole

  spec stone = site.middle()
  spec across = (whole - part) * a.x + part * b.x - whole * stone.x
  spec down = (whole - part) * a.y + part * b.y - whole * stone.y
  spec touching = whole * (stone_radius + channel_width / 2)
  claim across * across + down * down >= touching * touching

  spec (to_a, to_b) = (stone.squared_distance(a), stone.squared_distance(b))

  // Stewart's theorem gives the distance from the stone in terms of the triangle's three sides.
  prove across * across + down * down
    == whole * ((whole - part) * to_a + part * to_b) - part * (whole - part) * a.squared_distance(b)
  chord_stays_outside(to_a, to_b, a.squared_distance(b), whole - part, part)
}

proof fn chord_stays_outside(to_a: Int, to_b: Int, length: Int, u: Int, v: Int) {
  require to_a >= clearance * clearance, to_b >= clearance * clearance, u >= 0, v >= 0
  require 0 <= length < channel_width * channel_width

  spec touching = (u + v) * (stone_radius + channel_width / 2)
  claim (u + v) * (u * to_a + v * to_b) - u * v * length >= touching * touching
}
