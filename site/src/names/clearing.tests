import ../testing/shapes { line_through }

test "the nearest room is found, even if it's an exact fit in a corner" {
  var land = Land(line_through([(0, 30_000), (100_000, 30_000)]), :left)
  middle = Point { x: 50_000, y: 10_000 }
  expect nearest(land, 40, 4, :open, middle) == Plot { left: 180, top: 38, right: 220, bottom: 42 }
  land.cover(Plot { left: 0, top: 0, right: 360, bottom: 240 }, :marked)
  land.cover(Plot { left: 360, top: 4, right: 400, bottom: 240 }, :water)
  expect nearest(land, 40, 4, :cramped, middle) == Plot { left: 360, top: 0, right: 400, bottom: 4 }
  expect nearest(land, 41, 4, :cramped, middle) is none
    and nearest(land, 40, 5, :cramped, middle) is none
  expect nearest(land, 41, 4, :marked, middle)?.left == 179
}
