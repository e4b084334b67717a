// Why the search for room agrees with the labels' rules.
part of room

// Whether a label with this middle would run into nothing that's listed.
spec fn Room.allows(self, middle: Point) -> Bool {
  (every other in @others { are_apart(middle, other) })
    and (every reach in @reaches { misses(middle, reach.0, reach.1, @wish.from_bank) })
    and every water in @waters { water.allows(middle, @wish.from_lakes) }
}

spec fn Water.allows(self, middle: Point, margin: Int) -> Bool {
  @in_view.count(point => is_under(middle, point, margin)) <= @spare
}

pub proof fn count_grows(points: [Point], few: fn(Point) -> Bool, many: fn(Point) -> Bool) {
  require every point in points {
    if few(point) { many(point) }
  }

  claim points.count(few) <= points.count(many)

  if points.size > 0 { count_grows(points[..points.size - 1], few, many) }
}

// What's hidden is what the others hide, and what this label hides of the rest.
proof fn hidden_adds_up(points: [Point], middle: Point, others: [Label]) {
  spec in_view = points.filter(point => not is_under_any(others, point))
  claim points.count(point => is_under(middle, point, 0) or is_under_any(others, point))
    == points.size - in_view.size + in_view.count(point => is_under(middle, point, 0))

  if points.size > 0 { hidden_adds_up(points[..points.size - 1], middle, others) }
}

proof fn water_is_right(water: Water, lake: Lake, others: [Label], middle: Point, margin: Int) {
  spec lasting = labels.lasting(lake)

  require margin >= 0, water.in_view == lasting.filter(point => not is_under_any(others, point))
  require water.spare == max(water.in_view.size - lasting.size.ceil_div(2), 0)
  require every other in others { are_apart(middle, other.middle) }

  claim if water.allows(middle, margin) { not helps_to_hide(middle, lake, others) }
  claim if not helps_to_hide(middle, lake, others) { water.allows(middle, 0) }

  hidden_adds_up(lasting, middle, others)
  count_grows(
    water.in_view,
    point => is_under(middle, point, 0),
    point => is_under(middle, point, margin),
  )
  count_range(water.in_view, point => is_under(middle, point, 0))
}

spec fn Room.allows_core(self, core: Patch, shore: Patch) -> Bool {
  (every reach in @reaches {
    not core.comes_within(450 + @wish.from_bank, reach.0, reach.1)
  })
    and every water in @waters {
      water.in_view.count(point => shore.surrounds(point)) <= water.spare
    }
}

// A label covers all of the core, so it runs into whatever the core does.
proof fn core_is_covered(room: Room, core: Patch, shore: Patch, middle: Point) {
  spec margin = room.wish.from_lakes

  require middle.x - 1600 <= core.left, core.right <= middle.x + 1600
  require middle.y - 750 <= core.top, core.bottom <= middle.y + 750
  require every point: Point {
    if shore.surrounds(point) { is_under(middle, point, margin) }
  }

  require room.allows(middle)

  claim room.allows_core(core, shore)

  prove every reach in room.reaches {
    not core.comes_within(450 + room.wish.from_bank, reach.0, reach.1)
  } by {
    patch.larger_comes_within(core, ground_of(middle), 450 + room.wish.from_bank, reach.0, reach.1)
  }

  prove every water in room.waters {
    water.in_view.count(point => shore.surrounds(point)) <= water.spare
  } by {
    count_grows(
      water.in_view,
      point => shore.surrounds(point),
      point => is_under(middle, point, margin),
    )
  }
}
