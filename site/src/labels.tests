import ./shapes { river_through }

// The one lake that's left by a square loop, whose far corner is at (x + side, y + side).
fn lake_at(x: Int, y: Int, side: Int = 2000) -> Frozen<Lake> {
  var river = river_through([(x, y), (x + side, y), (x + side, y + side), (x, y + side), (x, y)])
  river.cut_necks()
  river.lakes[0]
}

test "a lake's year is written at its tip" {
  tip = Point { x: 12_000, y: 12_000 }
  expect for_lakes([lake_at(10_000, 10_000)]) == [Label { year: 1500, anchor: tip, middle: tip }]
}

test "lakes in a heap get labels that don't overlap, move or leave the map" {
  (x, y) = each((50_000, 30_000), (0, 0), (98_000, 58_000))
  lakes = List.filled(30, lake_at(x, y))
  labels = for_lakes(lakes)
  expect for_lakes(lakes[..10]) == labels[..10]
  for i, label in labels {
    a = label.middle
    expect 1600 <= a.x <= 98_400 and 750 <= a.y <= 59_250
    for other in labels[..i] {
      expect (a.x - other.middle.x).abs() >= 3200 or (a.y - other.middle.y).abs() >= 1500
    }
  }
}

fn is_under(label: Label, point: Point) -> Bool {
  (point.x - label.middle.x).abs() < 1600 and (point.y - label.middle.y).abs() < 750
}

// Where each lake is in its group, and how large.
type Group = List<(u8, u8, u8)> where it.size <= 8

test "a label leaves half of its lake in view, and the places that older labels point to" (
  corner: Point,
  group: Group,
) {
  lakes = group.map(((across, down, size)) => {
    side = 600 + Int(size) * 12
    x = min(corner.x + Int(across) * 40, 100_000 - side)
    lake_at(x, min(corner.y + Int(down) * 20, 60_000 - side), side: side)
  })

  labels = for_lakes(lakes)
  for i, label in labels {
    // Silt takes up to a quarter from each end.
    points = lakes[i].points
    lasting = points[points.size / 4..points.size - points.size / 4]
    expect 2 * lasting.count(point => is_under(label, point)) <= lasting.size
    for older in labels[..i] { expect not is_under(label, older.anchor) }
  }
}
