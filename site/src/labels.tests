import ./shapes { river_through }

// The one lake that's left by a square loop, whose far corner is at (x + 2 km, y + 2 km).
fn lake_at(x: Int, y: Int) -> Frozen<Lake> {
  var river = river_through([(x, y), (x + 2000, y), (x + 2000, y + 2000), (x, y + 2000), (x, y)])
  river.cut_necks()
  river.lakes[0]
}

test "a lake's year is written at its tip" {
  tip = Point { x: 12_000, y: 12_000 }
  expect for_lakes([lake_at(10_000, 10_000)]) == [Label { year: 1500, anchor: tip, middle: tip }]
}

test "lakes in a heap get labels that don't overlap, move or leave the map" {
  (x, y) = each((50_000, 30_000), (0, 0), (98_000, 58_000))
  lakes = List.filled(30, lake_at(x, y))
  labels = for_lakes(lakes)
  expect for_lakes(lakes[..10]) == labels[..10]
  for i, label in labels {
    a = label.middle
    expect 1600 <= a.x <= 98_400 and 750 <= a.y <= 59_250
    for other in labels[..i] {
      expect (a.x - other.middle.x).abs() >= 3200 or (a.y - other.middle.y).abs() >= 1500
    }
  }
}
