// Where the water would like to take the river next. This only proposes, and river.stet decides.
//
// It follows Howard and Knutson (1984). A bank wears away by how sharply the river has been turning
// just upstream, and that lag is what makes a bend grow outward and creep downstream.
import extra/perlin

import ../geometry/point { Point, map_height, map_width }
import ../geometry/vector { Vector }
import ./river { River }
import ./rock { Rock }

// How far downstream the water remembers a bend. Meanders come out about eight times this long.
const memory = 1300.0
const upstream_weight = 2.5

// Meters a year, for each radian a meter that the river turns.
const erosion = 70_000.0
const top_speed = 140.0

// A year is worked out in parts, since in one go the closest points would overshoot each other.
const parts = 2

// A bank with rock this close behind it doesn't give way at all, and from there it gradually does.
const firm_depth = 800.0
const probe_step = 200.0
const probes = 9

// The edge of the map is as firm as rock, and the soil hardens toward it, so that a bend slows down
// and doesn't flatten against the frame.
const verge = 900.0
const hard_margin = 11_000.0

// What the ground is like at one of the river's points. The seed of the soil decides it.
data Ground { softness: F64, lean: F64 }

// Where each of the river's points would be after one more spring.
pub fn next_points(river: River, soil: u64) -> List<Point> {
  claim result.size == river.points.size

  grounds = river.points.map(point => ground_at(point, soil))
  var line = river.points.map(Vector.at)
  for _ in 0..parts { line = worn(line, grounds) }
  List.filled_by(line.size, i => held_back(river.points[i], line[i], river.rock))
}

// Uneven soil keeps bends from all being alike, and its lean starts them even on a straight line.
fn ground_at(point: Point, soil: u64) -> Ground {
  Vector { x, y } = Vector.at(point)
  patchiness = perlin.Noise { grid_spacing: 14_000.0, seed: soil }.sample(x, y)
  Ground {
    softness: (1.0 + 0.45 * patchiness) * min(distance_to_edge(Vector { x, y }) / hard_margin, 1.0),
    lean: perlin.Noise { grid_spacing: 9000.0, seed: soil +% 1 }.sample(x, y) / 7000.0,
  }
}

// The line after part of a year.
fn worn(line: [Vector], grounds: [Ground]) -> List<Vector> {
  require grounds.size == line.size
  claim result.size == line.size

  var moved: List<Vector> = line
  var remembered = 0.0
  for i in 1..line.size - 1 {
    (before, after) = (line[i] - line[i - 1], line[i + 1] - line[i])
    reach = max((before.length() + after.length()) / 2.0, 1.0)
    left = (before + after).unit().left()
    bend = turn(before, after) / max(reach, 300.0)

    // Just after a cutoff the river has a sharp corner, which mustn't swamp what's remembered.
    felt = (bend + grounds[i].lean).clamp(-1.0 / memory, 1.0 / memory)
    remembered += (felt - remembered) * reach / (reach + memory)
    speed = erosion * grounds[i].softness * (upstream_weight * remembered - bend)
    moved[i] += left * (speed.clamp(-top_speed, top_speed) / F64(parts))
  }

  moved
}

// The angle from one direction to the next, which is positive for a turn to the right.
fn turn(before: Vector, after: Vector) -> F64 {
  (-after.dot(before.left())).atan2(after.dot(before))
}

// Slows a move that's toward rock or the map's edge. With rock on both banks, there's no way to go.
fn held_back(from: Point, to: Vector, rock: Rock) -> Point {
  start = Vector.at(from)
  heading = (to - start).unit()
  for probe in 1..=probes {
    depth = F64(probe) * probe_step
    if not is_open(start + heading * depth, rock) {
      freedom = max(depth - firm_depth, 0.0) / (F64(probes) * probe_step)
      return (start + (to - start) * freedom).point()
    }
  }

  to.point()
}

fn is_open(place: Vector, rock: Rock) -> Bool {
  distance_to_edge(place) >= verge and rock.leaves_room_at(place.point())
}

fn distance_to_edge(place: Vector) -> F64 {
  min(min(place.x, F64(map_width) - place.x), min(place.y, F64(map_height) - place.y))
}
