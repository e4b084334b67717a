// Positions and directions for the parts that needn't be exact, which are the flow and the drawing.
import ./point { Point, map_height, map_width }

// In meters, with y pointing down.
pub data Vector { x: F64 = 0.0, y: F64 = 0.0 }
pub Vector is vector

pub fn Vector.at(point: Point) -> Vector { Vector { x: F64(point.x), y: F64(point.y) } }

// The nearest point that's on the map.
pub fn Vector.point(self) -> Point {
  Point { x: @x.round().to_int_clamped(0, map_width), y: @y.round().to_int_clamped(0, map_height) }
}

pub fn Vector.length(self) -> F64 { (@x * @x + @y * @y).sqrt() }
pub fn Vector.dot(self, other: Vector) -> F64 { @x * other.x + @y * other.y }

// A vector of zero has no direction, and stays zero.
pub fn Vector.unit(self) -> Vector {
  length = @length()
  if length == 0.0 { self } else { self / length }
}

// A quarter turn to the left, as it looks on the map.
pub fn Vector.left(self) -> Vector { Vector { x: @y, y: -@x } }

// The distance to the nearest part of the straight line between a and b.
pub fn Vector.distance_to_line(self, a: Vector, b: Vector) -> F64 {
  direction = (b - a).unit()
  along = (self - a).dot(direction).clamp(0.0, (b - a).length())
  (self - a - direction * along).length()
}
