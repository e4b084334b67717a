// Turns a stroke of the hand into a smooth line that runs from one edge of the map to another.
import ../geometry/point { Point, map_height, map_width }
import ../geometry/vector { Vector }

const spacing = 450.0
const smoothing_passes = 12

// Whatever is drawn this near the edge is left out, so that the line meets the edge squarely.
const margin = 1500

// A stroke that's shorter than this probably wasn't meant as a border.
const shortest = 6000.0

// An end that doubles back by no more than this has slipped. It's 2 km, to the poster's nearest
// pixel.
const longest_slip = 2050.0

// A slip turns against the way that this much of the stroke was going. A wider curl is meant.
const approach = 1000.0

// It's none if the stroke is too short.
pub fn line_from(stroke: [Point]) -> List<Point>? {
  meant = without_slip(without_slip(filled_in(stroke.map(Vector.at))).reversed()).reversed()
  drawn = respaced(meant.filter(place => is_inland(place.point())))
  if F64(drawn.size) * spacing < shortest { return none }
  (source, mouth) = ends_for(drawn)
  var line = respaced([source] + drawn + [mouth])
  for _ in 0..smoothing_passes { line = smoothed(line) }
  respaced(line).map(Vector.point)
}

// A quick hand leaves long gaps between its points. This keeps them all, and adds more in the gaps.
pub fn filled_in(stroke: [Vector]) -> List<Vector> {
  var points: List<Vector> = [stroke.first() else return []]
  for i in 1..stroke.size { points.extend(respaced(stroke[i - 1..i + 1])[1..]) }
  points
}

// Ends a stroke where it turned back, if it did so close to its end.
fn without_slip(stroke: [Vector]) -> List<Vector> {
  for i in last_beyond(stroke, longest_slip) + 1..stroke.size {
    if turns_back_at(stroke, i) { return stroke[..i + 1] }
  }

  stroke
}

// Whether this is as far as a stroke gets in the way that it was going, and it ends further back.
fn turns_back_at(stroke: [Vector], i: Int) -> Bool {
  start = last_beyond(stroke[..i + 1], approach)
  if start < 0 { return false }
  heading = stroke[i] - stroke[start]
  heading.dot(stroke[stroke.size - 1] - stroke[i]) < 0.0
    and stroke[start..].all(place => heading.dot(place - stroke[i]) <= 0.0)
}

// The last point that's more than so many meters from a stroke's end, or -1.
fn last_beyond(stroke: [Vector], meters: F64) -> Int {
  stroke.find_last_where(place => (place - stroke[stroke.size - 1]).length() > meters) else -1
}

fn is_inland(point: Point) -> Bool {
  margin <= point.x <= map_width - margin and margin <= point.y <= map_height - margin
}

// A way to carry one of a line's ends straight on to the edge.
data WayOut { end: Vector, exit: Vector, cost: Int, meets_line: Bool }

// Where a line's two ends are carried on to the edge. If it can be helped, neither runs into the
// line or into the other, since that would close a loop that wasn't drawn.
fn ends_for(line: [Vector]) -> (Vector, Vector) {
  mouths = ways_out(line)
  pairs = ways_out(line.reversed()).flat_map(source => mouths.map(mouth => (source, mouth)))
  best = pairs.min_by(((source, mouth)) => {
    meetings = [source.meets_line, mouth.meets_line, source.meets(mouth) or mouth.meets(source)]
    (meetings.count(meets => meets), source.cost + mouth.cost)
  }) else panic("each end has four ways out")

  (best.0.exit, best.1.exit)
}

// The cheapest goes somewhere near, roughly the way that the line was heading.
fn ways_out(line: [Vector]) -> List<WayOut> {
  end = line[line.size - 1]
  heading = (end - line[max(line.size - 16, 0)]).unit()
  exits = [
    Vector { x: 0.0, y: end.y },
    Vector { x: F64(map_width), y: end.y },
    Vector { x: end.x, y: 0.0 },
    Vector { x: end.x, y: F64(map_height) },
  ]
  exits.map(exit => {
    cost = (exit - end).length() * (1.25 - heading.dot((exit - end).unit()))
    WayOut { end, exit, cost: cost.to_int_clamped(), meets_line: is_in_the_way(line, end, exit) }
  })
}

fn WayOut.meets(self, other: WayOut) -> Bool {
  is_in_the_way(respaced([other.end, other.exit]), @end, @exit)
}

fn is_in_the_way(line: [Vector], end: Vector, exit: Vector) -> Bool {
  direction = (exit - end).unit()
  line.any(place => {
    offset = place - end
    offset.dot(direction) > 2.0 * spacing and offset.dot(direction.left()).abs() < 2.0 * spacing
  })
}

// The same line and the same two ends, with a point at every `spacing` meters along it.
fn respaced(line: [Vector]) -> List<Vector> {
  var points: List<Vector> = [line.first() else return []]
  var until_next = spacing
  for i in 1..line.size {
    step = line[i] - line[i - 1]
    while until_next < step.length() {
      points.push(line[i - 1] + step.unit() * until_next)
      until_next += spacing
    }

    until_next -= step.length()
  }

  points.push(line[line.size - 1])
  points
}

fn smoothed(line: [Vector]) -> List<Vector> {
  List.filled_by(line.size, i => {
    is_end = i == 0 or i == line.size - 1
    if is_end { line[i] } else { (line[i - 1] + line[i] * 2.0 + line[i + 1]) / 4.0 }
  })
}
