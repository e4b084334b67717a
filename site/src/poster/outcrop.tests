import ../geometry/point { Point, are_joined, channel_width }
import ../river/rock { stone_radius }

// A square's piece of rock depends on sixteen sites: its own corners, and the ring round them.
// A pattern has a bit for each of those that has a stone.
const nearby = List.filled_by(16, i => Site { column: 9 + i % 4, row: 9 + i / 4 })

// A side of a piece. A channel's middle that comes within `reach` of it puts water on its ink.
data Side { from: Point, to: Point, reach: Int }

fn sides_of(corners: [Corner]) -> List<Side> {
  List.filled_by(corners.size, i => {
    (first, second) = (corners[i], corners[(i + 1) % corners.size])
    width = if first.is_on_outline and second.is_on_outline { ink.rock_outline_width } else { 0 }
    Side {
      from: (first.place * sheet.meters_a_pixel).point(),
      to: (second.place * sheet.meters_a_pixel).point(),
      reach: (channel_width + width) / 2,
    }
  })
}

fn distance(point: Point, a: Point, b: Point) -> F64 {
  Vector.at(point).distance_to_line(Vector.at(a), Vector.at(b))
}

// The places within so many meters of a side, on a grid.
fn places_near(side: Side, meters: Int, step: Int) -> List<Point> {
  var places = List<Point>()
  for y in 5000 - meters..=5500 + meters by step {
    for x in 5000 - meters..=5500 + meters by step {
      place = Point { x, y }
      if distance(place, side.from, side.to) <= F64(meters) { places.push(place) }
    }
  }

  places
}

// For each place from which water would touch a side, the pattern of the stones that rule it out.
// The channel is proved to miss each stone. The 8 meters cover the gaps in the grid.
fn guards_of(side: Side) -> Set<Int> {
  var found = Set<Int>()
  for place in places_near(side, side.reach + 8, 10) {
    var guards = 0
    for i, site in nearby {
      if site.middle().is_within(stone_radius + channel_width / 2 - 8, place) { guards |= 1 << i }
    }

    found.add(guards)
  }

  found
}

// The least gap between a side's ink and the water of any reach that the river's rules allow.
fn least_gap(side: Side, stones: Rock) -> F64 {
  ends = places_near(side, side.reach + channel_width, 50).filter(end => stones.leaves_room_at(end))
  var least = F64(side.reach + channel_width)
  for i, a in ends {
    least = min(least, distance(a, side.from, side.to))
    for b in ends[..i] {
      if are_joined(a, b) {
        least = min(least, min(distance(side.from, a, b), distance(side.to, a, b)))
      }
    }
  }

  least - F64(side.reach)
}

test "however the stones stand, the drawn rock and its outline stay off the drawn river" {
  set_time_limit(180s)
  var stones = Rock(), guards = Map<Side, Set<Int>>()
  for pattern in 0..(1 << nearby.size) {
    for i, site in nearby { stones.set(site, ((pattern >> i) & 1) == 1) }
    for side in sides_of(piece_in(square_at(10, 10), stones)) {
      if not guards.has(side) { guards[side] = guards_of(side) }

      // In a few hollows no one stone keeps the water off, but a whole reach doesn't fit there.
      // Those need a gap that's wider than the grid on which reaches are tried.
      if guards[side].any(ruling_out => (ruling_out & pattern) == 0) {
        expect least_gap(side, stones) > 100.0
      }
    }
  }

  expect guards.size > 100
}
