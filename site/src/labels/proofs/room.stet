// Why the search for room agrees with the labels' rules.
part of room

// Whether a label with this middle would run into nothing that's listed.
spec fn Room.allows(self, middle: Point) -> Bool {
  (every other in @others { are_apart(middle, other) })
    and (every reach in @reaches { misses(middle, reach.0, reach.1, @wish.from_bank) })
    and every water in @waters { water.allows(middle, @wish.from_lakes) }
}

spec fn Water.allows(self, middle: Point, margin: Int) -> Bool {
  @in_view.count(point => is_under(middle, point, margin)) <= @spare
}

proof fn count_grows(points: [Point], few: fn(Point) -> Bool, many: fn(Point) -> Bool) {
  require every point in points {
    if few(point) { many(point) }
  }

  claim points.count(few) <= points.count(many)

  if points.size > 0 { count_grows(points[..points.size - 1], few, many) }
}

// What's hidden is what the others hide, and what this label hides of the rest.
proof fn hidden_adds_up(points: [Point], middle: Point, others: [Label]) {
  spec in_view = points.filter(point => not is_under_any(others, point))
  claim points.count(point => is_under(middle, point, 0) or is_under_any(others, point))
    == points.size - in_view.size + in_view.count(point => is_under(middle, point, 0))

  if points.size > 0 { hidden_adds_up(points[..points.size - 1], middle, others) }
}

proof fn water_is_right(water: Water, lake: Lake, others: [Label], middle: Point, margin: Int) {
  spec lasting = labels.lasting(lake)

  require margin >= 0, water.in_view == lasting.filter(point => not is_under_any(others, point))
  require water.spare == max(water.in_view.size - lasting.size.ceil_div(2), 0)
  require every other in others { are_apart(middle, other.middle) }

  claim if water.allows(middle, margin) { not helps_to_hide(middle, lake, others) }
  claim if not helps_to_hide(middle, lake, others) { water.allows(middle, 0) }

  hidden_adds_up(lasting, middle, others)
  count_grows(
    water.in_view,
    point => is_under(middle, point, 0),
    point => is_under(middle, point, margin),
  )
  count_range(water.in_view, point => is_under(middle, point, 0))
}
