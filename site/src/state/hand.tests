import test_tabs { BrowserTab, css, wait }

import ../files/map_file
import ../geometry/point { Point }
import ../geometry/vector { Vector }
import ../poster/water { lake_water }
import ../testing/visitor { draw_border, eastward, open_paused, shows, shows_rock, year }

with test_tabs

test "a stroke becomes a river from edge to edge, with a country on each side, and starts to run" {
  tab = open_paused()
  visitor.drag(tab, eastward)
  expect year(tab) == 1400
  for x in [0.5, 45.0, 99.5] { expect shows(tab, (x, 15.22), sheet.river_water) }
  expect shows(tab, (5.0, 5.0), sheet.land_color(:left))
  expect shows(tab, (5.0, 25.0), sheet.land_color(:right))
  wait(1s)
  expect year(tab) > 1400
}

test "a stroke that leaves the map at the top and comes back runs straight along the frame" {
  tab = open_paused()
  draw_border(tab, [
    (3.0, 30.0), (30.0, 30.0), (30.0, -5.0), (70.0, -5.0), (70.0, 30.0), (97.0, 30.0),
  ])
  expect year(tab) == 1400 and tab.texts(css(".lakes h2")) == ["0 lakes"]
  line = map_file.read(visitor.saved_map(tab).body).line
  expect line[0] == Point { x: 0, y: 30_000 }
  expect line[line.size - 1] == Point { x: 100_000, y: 30_000 }
  along_top = line.filter(point => 35_000 <= point.x <= 65_000).map(point => point.y)
  expect along_top.size > 50 and along_top.all(y => 1500 <= y <= 2000)
  expect shows(tab, (50.0, 1.92), sheet.river_water)
}

test "a stroke that won't do gets advice, and leaves the map alone" {
  tab = open_paused()
  visitor.drag(tab, [(50.0, 30.0)])
  expect tab.is_visible("Drag a longer line across the map to make a border.")
  visitor.drag(tab, [(2.0, 8.0), (8.0, 2.0)])
  expect tab.has_text(css(".toasts"), "leaves one country almost no land")
  expect year(tab) == 1660 and tab.is_disabled("Undo")
}

test "Escape drops a stroke that's half drawn" {
  tab = open_paused()
  visitor.press_and_move(tab, eastward)
  expect tab.count(css(".drawn")) == 1
  tab.press("escape")
  tab.pointer_up()
  expect tab.count(css(".drawn")) == 0 and year(tab) == 1660
}

test "a finger draws, but not if it's interrupted or joined by another" {
  tab = open_paused()
  ending = each("lifted", "canceled", "joined")
  visitor.finger_down(tab, eastward[0], 1)
  visitor.finger_move(tab, eastward[1], 1)
  if ending == "joined" { visitor.finger_down(tab, (50.0, 50.0), 2) }
  if ending == "canceled" { tab.cancel_touch() } else { tab.finger_up() }
  expect year(tab) == if ending == "lifted" { 1400 } else { 1660 }
  expect tab.count(css(".drawn")) == 0
}

test "Undo brings back the map that a new border replaced, and Redo the new one" {
  tab = open_paused()
  draw_border(tab, eastward)
  tab.click("Surprise me")
  expect not shows(tab, (0.5, 15.22), sheet.river_water)
  tab.click("Undo")
  expect shows(tab, (0.5, 15.22), sheet.river_water) and tab.is_visible("Play")
  tab.press("control+z")
  expect year(tab) == 1660 and tab.is_disabled("Undo")
  tab.click("Redo")
  expect year(tab) == 1400 and shows(tab, (0.5, 15.22), sheet.river_water)
}

test "rock across the river lands on its banks, and holds that stretch for centuries" {
  tab = open_paused()
  draw_border(tab, eastward)
  tab.click("Rock")
  visitor.drag(tab, [(40.0, 15.0), (60.0, 15.0)])
  expect shows_rock(tab, (50.0, 13.0))
    and shows_rock(tab, (50.0, 17.0))
    and not shows_rock(tab, (50.0, 19.0))
  visitor.play_until(tab, 1600)
  for x in [42.0, 46.0, 50.0, 54.0, 58.0] { expect shows(tab, (x, 15.22), sheet.river_water) }
  expect not [15.0, 20.0, 25.0, 30.0].all(x => shows(tab, (x, 15.22), sheet.river_water))
}

test "a cutoff may bypass a stretch that rock holds, which then ends up in a lake" {
  set_time_limit(120s)
  tab = open_paused()
  tab.click("Rock")
  visitor.drag(tab, [(64.0, 35.5)])
  expect shows_rock(tab, (64.0, 33.5)) and shows_rock(tab, (64.0, 37.0))
  visitor.play_until(tab, 1730)
  expect tab.texts(css(".lakes li:not(.later)")) == ["1636", "1651", "1653", "1654", "1716"]

  // This is between the two rocks, and just clear of the lake's label.
  held = (65.6, 34.7)
  expect shows(tab, held, lake_water)
  tab.type("Year", "1715")
  expect shows(tab, held, sheet.river_water)
  tab.type("Year", "1716")
  expect shows(tab, held, lake_water)
}

test "the eraser takes out as much as its brush covers, and each stroke is one step to undo" {
  tab = open_paused()
  tab.press("r")
  visitor.drag(tab, [(10.0, 5.0), (20.0, 5.0), (30.0, 5.0)])
  tab.press("e")
  tab.type("Brush", "1500")
  visitor.drag(tab, [(20.0, 5.0)])
  expect not shows_rock(tab, (20.0, 5.0)) and shows_rock(tab, (22.5, 5.0))

  // There's nothing to erase here, so it isn't a step.
  visitor.drag(tab, [(70.0, 5.0)])
  tab.click("Undo")
  expect shows_rock(tab, (20.0, 5.0))
  tab.click("Undo")
  expect not shows_rock(tab, (12.0, 5.0))
    and not shows_rock(tab, (28.0, 5.0))
    and tab.is_disabled("Undo")
}

test "Undo takes back the last twenty dabs, and no more" {
  set_time_limit(120s)
  tab = open_paused()
  tab.click("Rock")
  visitor.drag(tab, [(4.0, 57.0)])
  one_dab = visitor.saved_map(tab).body
  for x in 8..=84 by 4 { visitor.drag(tab, [(F64(x), 57.0)]) }
  expect shows_rock(tab, (8.0, 57.0)) and shows_rock(tab, (84.0, 57.0))
  for _ in 0..20 {
    expect tab.is_enabled("Undo")
    tab.click("Undo")
  }

  expect tab.is_disabled("Undo") and visitor.saved_map(tab).body == one_dab
  expect shows_rock(tab, (4.0, 57.0)) and not shows_rock(tab, (8.0, 57.0))
}

test "a dab in the past drops the rock of later years, and Undo brings that back" {
  set_time_limit(120s)
  tab = open_paused()
  visitor.play_until(tab, 1700)
  tab.click("Rock")
  visitor.drag(tab, [(10.0, 8.0), (30.0, 8.0)])
  tab.type("Year", "1690")
  visitor.drag(tab, [(95.0, 56.0)])
  tab.type("Year", "1700")
  expect year(tab) == 1690
  visitor.play_until(tab, 1720)
  expect shows_rock(tab, (95.0, 56.0)) and not shows_rock(tab, (12.0, 8.0))
  tab.click("Undo")
  expect year(tab) == 1690
  tab.type("Year", "1700")
  expect year(tab) == 1700 and shows_rock(tab, (12.0, 8.0)) and not shows_rock(tab, (95.0, 56.0))
}

test "Undo or a change of tool ends a stroke, so the rest of the drag does nothing" {
  tab = open_paused()
  tab.click("Rock")
  visitor.press_and_move(tab, [(10.0, 5.0), (20.0, 5.0)])
  key = each("control+z", "b")
  tab.press(key)
  visitor.point_at(tab, (80.0, 5.0))
  tab.pointer_up()
  expect shows_rock(tab, (15.0, 5.0)) == (key == "b")
  expect not shows_rock(tab, (50.0, 5.0)) and year(tab) == 1660
}

test "Look moves about a zoomed poster, and leaves the map alone" {
  tab = open_paused()
  tab.click("Zoom in")
  wait(1s)
  before = tab.bounding_box(css(".sheet"))
  tab.click("Look")
  visitor.drag(tab, [(50.0, 30.0), (48.0, 30.0), (35.0, 30.0)])
  expect tab.bounding_box(css(".sheet")).x < before.x
  expect year(tab) == 1660 and tab.is_disabled("Undo")
}

test "rock lands under the brush on a zoomed poster, which stays still" {
  tab = open_paused()
  tab.click("Zoom in")
  wait(1s)
  before = tab.bounding_box(css(".sheet"))
  tab.click("Rock")
  visitor.drag(tab, [(40.0, 41.0), (45.0, 41.0), (60.0, 41.0)])
  expect tab.bounding_box(css(".sheet")) == before
  expect shows_rock(tab, (59.0, 41.0)) and not shows_rock(tab, (64.0, 41.0))
}

test "a click on the poster's key lays no rock, and forgets no years" {
  tab = open_paused()
  tab.type("Year", "1500")
  tab.click("Rock")
  visitor.drag(tab, [(30.0, 69.0)])
  tab.type("Year", "1660")
  expect year(tab) == 1660 and not shows_rock(tab, (30.0, 59.0))
}

test "a brush that leaves the map on any side changes just the ground that it passes over" {
  set_time_limit(120s)
  path = each(
    [(10.0, 5.0), (20.0, -8.0), (60.0, -8.0), (90.0, -1.0)],
    [(10.0, 69.0), (60.0, 69.0), (70.0, 55.0), (90.0, 70.0)],
    [(8.0, 5.0), (-3.8, 10.0), (-3.8, 50.0), (8.0, 55.0)],
    [(92.0, 5.0), (103.8, 10.0), (103.8, 50.0), (92.0, 55.0)],
  )
  tab = open_paused()
  tab.click("Rock")
  visitor.drag(tab, path)
  corners = path.map(((x, y)) => { Vector { x, y } })
  for (x, y) in just_inside_frame() {
    gaps = [1, 2, 3].map(i => { Vector { x, y }.distance_to_line(corners[i - 1], corners[i]) })
    if gaps.any(gap => gap < 2.2) { expect shows_rock(tab, (x, y)) }
    if gaps.all(gap => gap > 4.0) { expect not shows_rock(tab, (x, y)) }
  }
}

fn just_inside_frame() -> List<(F64, F64)> {
  [7.0, 15.0, 30.0, 53.0, 68.0, 90.0].flat_map(along => {
    down = min(along, 59.0)
    [(along, 1.0), (along, 59.0), (1.0, down), (99.0, down)]
  })
}
