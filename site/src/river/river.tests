import ../testing/shapes { line_through, river_through, sites_around }

// A loop that's 10 km wide at its top, and is pinched to a neck at (x, 30 km).
fn loop_at(x: Int, neck: Int) -> List<(Int, Int)> {
  [
    (x - 5000, 35_000),
    (x, 30_000),
    (x - 5000, 25_000),
    (x + 5000, 25_000),
    (x + neck, 30_000),
    (x + 5000, 35_000),
  ]
}

test "a line with a gap in it isn't a river" {
  expect River.along([Point { x: 0, y: 0 }, Point { x: 900, y: 0 }], 1500) is none
  expect River.along([Point { x: 0, y: 0 }], 1500) is none
}

test "a neck as wide as the channel holds" {
  var river = river_through(loop_at(20_000, 900))
  river.cut_necks()
  expect river.lakes.is_empty() and river.points == line_through(loop_at(20_000, 900))
}

test "a neck one meter narrower breaks, and its loop becomes a lake" {
  corners = loop_at(20_000, 899)
  var river = river_through(corners)
  river.cut_necks()
  expect river.points == line_through(corners[..2]) + line_through(corners[4..])
  expect river.lakes.map(lake => lake.value)
    == [Lake { year: 1500, points: line_through(corners[1..5]) }]
}

test "two necks that break in one year make two lakes" {
  var river = river_through(loop_at(20_000, 899) + loop_at(40_000, 900) + loop_at(60_000, 899))
  river.cut_necks()
  expect river.lakes.map(lake => lake.points[0].x) == [20_000, 60_000]
}

// A hairpin that's 200 meters wide, and so many reaches from one side of its neck to the other.
fn hairpin(reaches: Int) -> River {
  points = List.filled_by(reaches + 1, i => {
    Point { x: 400 * min(i, reaches - i), y: if 2 * i < reaches { 0 } else { 200 } }
  })

  River.along(points, 1500) else panic("the line is unbroken")
}

test "a loop of ten reaches is cut off, and a shorter one is left however narrow its neck" {
  reaches = each(2..=11)
  var river = hairpin(reaches)
  river.cut_necks()
  expect river.lakes.size == if reaches >= 10 { 1 } else { 0 }
}

test "a short loop in which the river crosses itself becomes a lake" {
  var river = river_through([(0, 2000), (2000, 2000), (2000, 1250), (1250, 1250), (1250, 4000)])
  line = river.points
  river.cut_necks()
  expect (line[2], line[9]) == (Point { x: 1000, y: 2000 }, Point { x: 1250, y: 1708 })
  expect river.lakes.map(lake => lake.value) == [Lake { year: 1500, points: line[2..10] }]
  expect river.points == line[..3] + line[9..]
}

test "the quick search for a neck agrees with trying every point" (corners: List<(u8, u8)>) {
  if corners.is_empty() { return }
  points = line_through(corners[..min(corners.size, 8)].map(((x, y)) => (Int(x) * 50, Int(y) * 50)))
  for from in 0..points.size {
    var expected: Size? = none
    for to in from + 10..points.size {
      if points[from].squared_distance(points[to]) < 900 * 900 { expected = to }
    }

    expect far_side_of_neck(points, from) == expected
  }
}

test "rock that's laid across the river goes on its banks, and can be cleared" {
  var river = river_through([(0, 30_000), (100_000, 30_000)])
  brush = sites_around(Point { x: 50_000, y: 30_000 }, 2000)
  river.lay_rock(brush)
  expect [55, 56, 57, 58, 59, 60, 61, 62, 63, 64, 65].filter(row => {
    river.rock.has(Site { column: 100, row })
  }) == [56, 57, 58, 62, 63, 64]

  river.clear_rock(brush)
  expect river.rock.value == Rock()
}

test "a point moves to its target, unless that's an end, too far away or in rock" {
  var river = river_through([(0, 30_000), (5000, 30_000)])
  river.lay_rock([Site { column: 6, row: 62 }])
  var targets = river.points.map(point => Point { x: point.x, y: 30_100 })
  targets[2].y = 30_201
  river.pass_spring(targets)
  expect river.points.map(point => point.y - 30_000)
    == [0, 100, 0, 100, 100, 100, 0, 100, 100, 100, 0]
  expect river.year == 1501
}

test "a crowded point is dropped, and a stretched reach gets a new one" {
  points = [0, 500, 700, 1100, 1900, 2000].map(x => Point { x, y: 0 })
  var river = River.along(points, 1500) else panic("the line is unbroken")
  river.even_out()
  expect river.points.map(point => point.x) == [0, 500, 1100, 1500, 1900, 2000]
}
