// Finds the place in a country where there's most room for its name.
import ../geometry/banks { Bank }
import ../geometry/point { Point, map_height, map_width }
import ../geometry/vector { Vector }

// A narrow country may fall between the places that are tried, and then they're tried closer
// together.
const search_steps = [4000, 1000, 250]

// A name is wide and low, so it needs this many times more room across than up and down.
const aspect = 2.5

// The river will wander from the border and the frame will stay put, so the frame may be closer.
const frame_weight = 2.2

// `half_width` is how far the name can run each way, in meters.
pub data Heartland { middle: Point, half_width: F64 }

// The name keeps away from the border, and from any other water that it's given.
pub fn of(border: [Point], bank: Bank, water: [Point] = []) -> Heartland? {
  for step in search_steps {
    if search(banks.outline(border, bank), border + water, step) is some(found) { return found }
  }

  none
}

fn search(polygon: [Point], obstacles: [Point], step: Int) -> Heartland? {
  var best: Heartland? = none
  var most_room = 0.0
  for y in step..map_height by step {
    for x in step..map_width by step {
      middle = Point { x, y }
      if not is_inside(polygon, middle) { continue }
      (to_frame, to_water) = (room_in_frame(middle), room_beside(obstacles, middle))
      room = min(to_frame * frame_weight, to_water)
      if room > most_room {
        most_room = room
        best = Heartland { middle, half_width: min(to_frame, to_water) }
      }
    }
  }

  best
}

fn room_in_frame(point: Point) -> F64 {
  min(F64(min(point.x, map_width - point.x)), aspect * F64(min(point.y, map_height - point.y)))
}

fn room_beside(obstacles: [Point], point: Point) -> F64 {
  var room = F64.infinity()
  for other in obstacles {
    offset = Vector.at(other) - Vector.at(point)
    room = min(room, Vector { x: offset.x, y: offset.y * aspect }.length())
  }

  room
}

// A point is inside a polygon if an odd number of its sides pass to the east of it.
fn is_inside(polygon: [Point], point: Point) -> Bool {
  var crossings = 0
  for i, a in polygon {
    b = polygon[(i + 1) % polygon.size]
    if (a.y > point.y) == (b.y > point.y) { continue }
    if a.x + (b.x - a.x) * (point.y - a.y) / (b.y - a.y) > point.x { crossings += 1 }
  }

  crossings % 2 == 1
}
