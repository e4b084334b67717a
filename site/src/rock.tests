test "the river keeps its distance from a stone, on every side" {
  var rock = Rock()
  rock.set(Site { column: 10, row: 20 }, true)
  for (dx, dy) in [(1, 0), (-1, 0), (0, 1), (0, -1)] {
    expect not rock.leaves_room_at(Point { x: 5000 + 964 * dx, y: 10_000 + 964 * dy })
    expect rock.leaves_room_at(Point { x: 5000 + 965 * dx, y: 10_000 + 965 * dy })
  }
}

test "a brush covers just the sites within its radius" (middle: Point, steps: u8) {
  radius = u16(steps) * 20
  var expected = List<Site>()
  for row in 0..rows {
    for column in 0..columns {
      (dx, dy) = (column * 500 - middle.x, row * 500 - middle.y)
      if dx * dx + dy * dy <= Int(radius) * radius { expected.push(Site { column, row }) }
    }
  }

  expect sites_along(Vector.at(middle), Vector.at(middle), radius) == expected
}

test "a brush that moves quickly leaves no gaps" {
  sites = sites_along(Vector { x: 1000.0, y: 1000.0 }, Vector { x: 41_000.0, y: 41_000.0 }, 300)
  expect sites == List.filled_by(81, i => Site { column: i + 2, row: i + 2 })
}
