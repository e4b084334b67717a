test "the river keeps its distance from a stone, on every side" {
  var rock = Rock()
  rock.set(Site { column: 10, row: 20 }, true)
  for (dx, dy) in [(1, 0), (-1, 0), (0, 1), (0, -1)] {
    expect not rock.leaves_room_at(Point { x: 5000 + 964 * dx, y: 10_000 + 964 * dy })
    expect rock.leaves_room_at(Point { x: 5000 + 965 * dx, y: 10_000 + 965 * dy })
  }
}

test "a brush covers just the sites within its radius" (middle: Point, steps: u8) {
  radius = u16(steps) * 20
  var expected = List<Site>()
  for row in 0..rows {
    for column in 0..columns {
      (dx, dy) = (column * 500 - middle.x, row * 500 - middle.y)
      if dx * dx + dy * dy <= Int(radius) * radius { expected.push(Site { column, row }) }
    }
  }

  expect sites_along(Vector.at(middle), Vector.at(middle), radius) == expected
}

test "a brush that moves quickly leaves no gaps" {
  sites = sites_along(Vector { x: 1000.0, y: 1000.0 }, Vector { x: 41_000.0, y: 41_000.0 }, 300)
  expect sites == List.filled_by(81, i => Site { column: i + 2, row: i + 2 })
}

fn rock_at(sites: [Site]) -> Rock {
  var rock = Rock()
  for site in sites { rock.set(site, true) }
  rock
}

test "the changes between two rocks give back just the sites where they differ" (
  before: List<Site>,
  after: List<Site>,
) {
  differing = (before + after).filter(site => before.has(site) != after.has(site))
  expect changed_sites(rock_at(after).changes_from(rock_at(before))) == rock_at(differing).sites()
}

test "a run of changes may go on from row to row, and to the map's last corner" {
  everywhere = sites_along(Vector {}, Vector { x: 100_000.0, y: 60_000.0 }, 60_000)
  expect everywhere.size == columns * rows
  expect rock_at(everywhere).changes_from(Rock()) == [0] and changed_sites([0]) == everywhere
}
