import math { tau }

import ../testing/shapes { river_through, sites_around }
import ./rock { smallest_brush }

fn after(years: Int, take river: River, soil: u64 = 1) -> River {
  for _ in 0..years { river.pass_spring(next_points(river, soil)) }
  river
}

// It flows east, and its bends to the south have their tips at 3 km, 15 km, 27 km and so on.
fn wavy_river() -> River {
  points = List.filled_by(251, i => {
    x = F64(i) * 400.0
    Vector { x, y: 30_000.0 + 1500.0 * (tau * x / 12_000.0).sin() }.point()
  })

  River.along(points, 1500) else panic("the line is unbroken")
}

test "a bend grows outward and creeps downstream" {
  river = after(40, wavy_river(), soil: u64(each(1, 2, 3)))
  tip = river.points.filter(point => 46_000 < point.x < 58_000).max_by(point => point.y)
    else panic("the river crosses the map")
  expect tip.y > 31_800 and tip.x > 51_400
}

test "even a straight river comes to meander, and makes lakes" {
  river = after(600, river_through([(0, 30_000), (100_000, 30_000)]))
  expect river.lakes.size >= 5
}

test "a stretch that's painted with rock doesn't move at all, while the rest does" {
  var river = wavy_river()
  for x in 40_000..=60_000 by 1000 { river.lay_rock(sites_around(Point { x, y: 30_000 }, 4000)) }
  held = river.points.filter(point => 40_000 <= point.x <= 60_000)
  later = after(200, river)
  expect held.all(point => later.points.has(point))
  expect river.points.count(point => later.points.has(point)) < held.size + 30
}

test "one dab of the smallest brush holds the point under it, at any slant" (soil: u8, at: u8) {
  set_time_limit(120s)
  var river = after(60, wavy_river(), soil: u64(soil))
  point = river.points[Int(at) * river.points.size / 256]
  river.lay_rock(sites_around(point, smallest_brush))
  expect after(40, river, soil: u64(soil)).points.has(point)
}
