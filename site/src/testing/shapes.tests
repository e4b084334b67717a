// Lines, strokes and lakes for the other tests to use.
import random

import ../geometry/banks { Bank }
import ../geometry/point { Point }
import ../geometry/vector { Vector }
import ../river/river { Lake, River }
import ../river/rock { Site, sites_along }

// Straight lines from corner to corner, with a point at least every 500 meters.
pub fn line_through(corners: [(Int, Int)]) -> List<Point> {
  var points: List<Point> = [Point { x: corners[0].0, y: corners[0].1 }]
  for i in 1..corners.size {
    ((x, y), (to_x, to_y)) = (corners[i - 1], corners[i])
    steps = ((to_x - x).abs() + (to_y - y).abs()).ceil_div(500)
    for step in 1..=steps {
      points.push(Point { x: x + (to_x - x) * step / steps, y: y + (to_y - y) * step / steps })
    }
  }

  points
}

pub fn river_through(corners: [(Int, Int)]) -> River {
  River.along(line_through(corners), 1500) else panic("the line is unbroken")
}

pub fn sites_around(middle: Point, radius: u16) -> List<Site> {
  sites_along(Vector.at(middle), Vector.at(middle), radius)
}

// A bank's outline goes once round any place that's on it.
pub fn is_on_bank(place: Point, line: [Point], bank: Bank) -> Bool {
  outline = banks.outline(line, bank).map(point => Vector.at(point) - Vector.at(place))
  var turned = 0.0
  for i, a in outline {
    b = outline[(i + 1) % outline.size]
    turned += a.dot(b.left()).atan2(a.dot(b))
  }

  turned.abs() > 3.0
}

pub fn anywhere(edit rng: random.Rng) -> Point {
  Point { x: rng.below(100_000), y: rng.below(60_000) }
}

// A hand that shakes, or goes round and round, makes loops and hairpins of every small size.
pub fn shaky_stroke(edit rng: random.Rng) -> List<Point> {
  var at = Vector.at(anywhere(edit rng))
  step = 1000.0 + 8000.0 * rng.float()
  List.filled_by(5 + rng.below(60), _ => {
    at = Vector.at((at + Vector { x: rng.float() - 0.4, y: rng.float() - 0.5 } * step).point())
    at.point()
  })
}

pub fn coiled_stroke(edit rng: random.Rng) -> List<Point> {
  radius = 300.0 + 3000.0 * rng.float()
  advance = radius * (0.1 + rng.float())
  List.filled_by(400, i => {
    turn = F64(i) * 0.2
    Vector {
      x: 10_000.0 + advance * turn + radius * turn.cos(),
      y: 30_000.0 + radius * turn.sin(),
    }.point()
  })
}

// Rows of 32 small loops, 6 km apart, which are drawn to and fro.
pub fn coils(rows: Int) -> List<Point> {
  List.filled_by(rows * 1001, i => {
    (row, step) = (i / 1001, i % 1001)
    t = 0.2 * F64(if row % 2 == 0 { step } else { 1000 - step })
    Vector {
      x: 10_000.0 + 400.0 * t + 1200.0 * t.cos(),
      y: 30_000.0 + 3000.0 * F64(2 * row + 1 - rows) + 1200.0 * t.sin(),
    }.point()
  })
}

// The one lake that's left by a square loop, whose far corner is at (x + side, y + side).
pub fn lake_at(x: Int, y: Int, side: Int = 2000) -> Frozen<Lake> {
  // A small loop is shrunk from a larger one, so that it has enough reaches to be cut off.
  full = max(side, 1500)
  points = line_through([(0, 0), (full, 0), (full, full), (0, full), (0, 0)]).map(point => {
    Point { x: x + point.x * side / full, y: y + point.y * side / full }
  })

  var river = River.along(points, 1500) else panic("the line is unbroken")
  river.cut_necks()
  river.lakes[0]
}
