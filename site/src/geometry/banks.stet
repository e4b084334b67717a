// A line from one edge of the map to another divides it between two banks.
import ./point { Point, map_height, map_width }

// As seen by someone who's facing downstream.
pub type Bank = left | right

pub table Bank.opposite(self) -> Bank {
  :left  => :right
  :right => :left
}

const perimeter = 2 * (map_width + map_height)

const corners: List<Point> = [
  Point { x: 0, y: 0 },
  Point { x: map_width, y: 0 },
  Point { x: map_width, y: map_height },
  Point { x: 0, y: map_height },
]

// The land on one bank, as a polygon that follows the line and comes back by the map's edge.
pub fn outline(line: [Point], bank: Bank) -> List<Point> {
  require line.size >= 2

  forward: List<Point> = if bank == :right { line } else { line.reversed() }
  from = forward[forward.size - 1]
  way_back = clockwise_distance(from, forward[0])
  passed = corners.filter(corner => clockwise_distance(from, corner) < way_back)
  forward + passed.sorted_by(corner => clockwise_distance(from, corner))
}

// How much of the map is on one bank, from 0 to 1.
pub fn share_of_map(line: [Point], bank: Bank) -> F64 {
  require line.size >= 2

  polygon = outline(line, bank)
  var twice_area = 0
  for i, a in polygon {
    b = polygon[(i + 1) % polygon.size]
    twice_area += a.x * b.y - b.x * a.y
  }

  F64(twice_area) / F64(2 * map_width * map_height)
}

fn clockwise_distance(from: Point, to: Point) -> Int {
  (along_edge(to) - along_edge(from)).floor_mod(perimeter)
}

// How far a point on the edge is from the top left corner, going clockwise.
fn along_edge(point: Point) -> Int {
  is_on_top_or_right = point.y == 0 or point.x == map_width
  if is_on_top_or_right { point.x + point.y } else { perimeter - point.x - point.y }
}
