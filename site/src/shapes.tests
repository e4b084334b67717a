// Lines and patches for the other tests to use.
import ./banks { Bank }
import ./point { Point }
import ./river { River }
import ./rock { Site, sites_along }
import ./vector { Vector }

// Straight lines from corner to corner, with a point at least every 500 meters.
pub fn line_through(corners: [(Int, Int)]) -> List<Point> {
  var points: List<Point> = [Point { x: corners[0].0, y: corners[0].1 }]
  for i in 1..corners.size {
    ((x, y), (to_x, to_y)) = (corners[i - 1], corners[i])
    steps = ((to_x - x).abs() + (to_y - y).abs()).ceil_div(500)
    for step in 1..=steps {
      points.push(Point { x: x + (to_x - x) * step / steps, y: y + (to_y - y) * step / steps })
    }
  }

  points
}

pub fn river_through(corners: [(Int, Int)]) -> River {
  River.along(line_through(corners), 1500) else panic("the line is unbroken")
}

pub fn sites_around(middle: Point, radius: u16) -> List<Site> {
  sites_along(Vector.at(middle), Vector.at(middle), radius)
}

// A bank's outline goes once round any place that's on it.
pub fn is_on_bank(place: Point, line: [Point], bank: Bank) -> Bool {
  outline = banks.outline(line, bank).map(point => Vector.at(point) - Vector.at(place))
  var turned = 0.0
  for i, a in outline {
    b = outline[(i + 1) % outline.size]
    turned += a.dot(b.left()).atan2(a.dot(b))
  }

  turned.abs() > 3.0
}
