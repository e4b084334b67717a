// What someone who looks at the poster would say of its labels. It's written from the README, and
// shares no geometry with the code that places them.
import ../geometry/point { Point }
import ../geometry/vector { Vector }
import ../river/river { Lake }

// The meters from the label that has this middle to the river's nearest bank, if that's under 2 km.
// It's negative if the label is over the water.
pub fn gap_to_bank(middle: Point, river: [Point]) -> F64 {
  var gap = 2450.0
  for i in 1..river.size {
    if (river[i].x - middle.x).abs() > 5000 or (river[i].y - middle.y).abs() > 4200 { continue }
    (from, to) = (Vector.at(river[i - 1]), Vector.at(river[i]))

    // Along a straight line the gap falls and then rises, so a third can be dropped at each step.
    var start = from - Vector.at(middle), end = to - Vector.at(middle)
    for _ in 0..30 {
      third = (end - start) / 3.0
      if gap_to(start + third) < gap_to(end - third) { end -= third } else { start += third }
    }

    gap = min(gap, min(gap_to(start), gap_to(end)))
  }

  gap - 450.0
}

// From a label's edge to a place that's measured from its middle.
fn gap_to(place: Vector) -> F64 {
  Vector { x: max(place.x.abs() - 1600.0, 0.0), y: max(place.y.abs() - 750.0, 0.0) }.length()
}

// Silt takes up to a quarter from each end of a lake.
pub fn lasting(lake: Lake) -> List<Point> {
  lake.points[lake.points.size / 4..lake.points.size - lake.points.size / 4]
}

pub fn is_under(middle: Point, point: Point) -> Bool {
  (point.x - middle.x).abs() < 1600 and (point.y - middle.y).abs() < 750
}

// How many of a lake's lasting points are under the labels that have these middles.
pub fn hidden_of(lake: Lake, middles: [Point]) -> Int {
  lasting(lake).count(point => middles.any(middle => is_under(middle, point)))
}

pub fn is_hidden(lake: Lake, middles: [Point]) -> Bool {
  2 * hidden_of(lake, middles) > lasting(lake).size
}

// Whether a label with this middle keeps the README's rules, with so many meters to spare.
pub fn keeps_rules(
  middle: Point,
  river: [Point],
  lakes: [Frozen<Lake>],
  others: [Point],
  spare: F64 = 0.0,
) -> Bool {
  1600 <= middle.x <= 98_400
    and 750 <= middle.y <= 59_250
    and others.all(
      other => (other.x - middle.x).abs() >= 3200 or (other.y - middle.y).abs() >= 1500
    )
    and lakes.all(lake => hidden_of(lake, [middle]) == 0 or not is_hidden(lake, others + [middle]))
    and gap_to_bank(middle, river) >= spare - 0.000_001
}
