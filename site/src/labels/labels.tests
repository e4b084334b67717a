import ../testing/shapes { lake_at }
import ../testing/sight { is_hidden }
import ./labeling

test "a lake's year is written at its tip" {
  tip = Point { x: 16_000, y: 16_000 }
  expect first_choices([lake_at(10_000, 10_000, side: 6000)])
    == [Label { year: 1500, anchor: tip, middle: tip }]
}

test "lakes in a heap get labels that don't overlap or leave the map" {
  (x, y) = each((50_000, 30_000), (0, 0), (98_000, 58_000))
  lakes = List.filled(30, lake_at(x, y))
  expect first_choices(lakes[..10]) == first_choices(lakes)[..10]
  labels = each(first_choices(lakes), labeling.for_year([], [], lakes))
  for i, label in labels {
    a = label.middle
    expect 1600 <= a.x <= 98_400 and 750 <= a.y <= 59_250
    for other in labels[..i] {
      expect (a.x - other.middle.x).abs() >= 3200 or (a.y - other.middle.y).abs() >= 1500
    }
  }
}

// Where each lake is in its group, and how large.
type Group = List<(u8, u8, u8)> where it.size <= 8

test "labels leave half of each lake in a group in view, and the places that older labels point to" (
  corner: Point,
  group: Group,
) {
  lakes = group.map(((across, down, size)) => {
    side = 600 + Int(size) * 12
    x = min(corner.x + Int(across) * 40, 100_000 - side)
    lake_at(x, min(corner.y + Int(down) * 20, 60_000 - side), side: side)
  })

  choices = first_choices(lakes)
  for i, choice in choices {
    expect not is_hidden(lakes[i], [choice.middle])
    for older in choices[..i] { expect not sight.is_under(choice.middle, older.anchor) }
  }

  // A label that keeps the rules at its first choice takes it, whatever leader ends there.
  labels = labeling.for_year([], [], lakes)
  for i, label in labels {
    expect not is_hidden(lakes[i], labels.map(other => other.middle))
    if label.middle == choices[i].middle { continue }
    for older in labels[..i] { expect not sight.is_under(label.middle, older.anchor) }
  }
}
