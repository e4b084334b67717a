import ../testing/shapes { line_through, river_through, sites_around }

const midline = [(0, 30_000), (100_000, 30_000)]

// The square that a place is in, given its meters from the map's top left corner.
fn cover_at(land: Land, x: Int, y: Int) -> Cover { land.at(x / square, y / square) }

test "a country ends at the border, whichever way that runs" {
  north = Land(line_through(midline), :left)
  expect [1400, 29_700, 29_800, 59_900].map(y => cover_at(north, 98_400, y))
    == [:cramped, :open, :abroad, :abroad]
  west = Land(line_through([(30_000, 0), (30_000, 60_000)]), :right)
  expect [1400, 29_700, 29_800, 99_900].map(x => cover_at(west, x, 1600))
    == [:cramped, :open, :abroad, :abroad]
}

test "the river, its hatching, old channels and rock each cover their own ground" {
  var land = Land(line_through(midline), :left)
  land.add_old_channel(line_through([(0, 10_000), (100_000, 10_000)]))
  var river = river_through([(0, 20_000), (100_000, 20_000)])
  river.lay_rock(sites_around(Point { x: 50_000, y: 3000 }, 1000))
  land.add_present(river)
  expected: List<(Int, Cover)> = [
    (1400, :cramped), (1600, :marked), (4400, :marked), (4600, :open),
    (9400, :open), (9600, :marked), (10_400, :marked), (10_600, :open),
    (17_600, :cramped), (18_600, :pinched), (19_400, :brink), (19_600, :water), (20_400, :water),
    (20_600, :marked),
    (29_700, :marked), (40_000, :abroad),
  ]
  for (y, cover) in expected { expect cover_at(land, 50_000, y) == cover }
}

test "a lake and its label count as water, and the land inside the lake doesn't" {
  var river = river_through([
    (0, 30_000), (60_000, 30_000), (60_000, 10_000), (40_000, 10_000), (40_000, 60_000),
  ])
  river.cut_necks()
  river.place_labels()
  var land = Land(river.points, :left)
  land.add_present(river)
  expect cover_at(land, 50_000, 9500) == :water and cover_at(land, 50_000, 20_000) == :open
  label = river.labels[0].middle
  expect cover_at(land, label.x + 1500, label.y - 700) == :water
  expect cover_at(land, label.x + 2000, label.y - 700) == :open
}
