// Places on the map. They're in whole meters, so that the rules about them are exact.

pub const map_width = 100_000
pub const map_height = 60_000

// The river is this wide everywhere.
pub const channel_width = 900

pub type Across = Int where 0 <= it <= map_width
pub type Down = Int where 0 <= it <= map_height

// This is measured from the map's top left corner.
pub data Point { x: Across, y: Down }

pub fn Point.squared_distance(self, other: Point) -> Int {
  (@x - other.x) * (@x - other.x) + (@y - other.y) * (@y - other.y)
}

pub fn Point.is_within(self, meters: u16, other: Point) -> Bool {
  @squared_distance(other) <= Int(meters) * meters
}

pub fn Point.is_on_edge(self) -> Bool { @x == 0 or @x == map_width or @y == 0 or @y == map_height }

pub fn Point.halfway_to(self, other: Point) -> Point {
  claim if are_joined(self, other) { are_joined(self, result) and are_joined(result, other) }

  Point { x: (@x + other.x) / 2, y: (@y + other.y) / 2 }
}

// Two points are joined by water if they're less than a channel's width apart.
pub fn are_joined(a: Point, b: Point) -> Bool {
  a.squared_distance(b) < channel_width * channel_width
}

expect are_joined(Point { x: 0, y: 0 }, Point { x: 539, y: 720 })
expect not are_joined(Point { x: 0, y: 0 }, Point { x: 540, y: 720 })

// A river needs at least this many reaches to get from one point to the other.
pub fn Point.fewest_reaches_to(self, other: Point) -> Int {
  max((@x - other.x).abs(), (@y - other.y).abs()) / channel_width
}

// Whether the straight line from a to b passes through the one from c to d. Touching doesn't count.
pub fn lines_cross(a: Point, b: Point, c: Point, d: Point) -> Bool {
  separates(a, b, c, d) and separates(c, d, a, b)
}

// Whether c and d are on opposite sides of the straight line through a and b.
fn separates(a: Point, b: Point, c: Point, d: Point) -> Bool {
  to_c = (b.x - a.x) * (c.y - a.y) - (b.y - a.y) * (c.x - a.x)
  to_d = (b.x - a.x) * (d.y - a.y) - (b.y - a.y) * (d.x - a.x)
  to_c < 0 < to_d or to_d < 0 < to_c
}
