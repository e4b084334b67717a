import test_tabs { css, wait }

import ./visitor { draw_border, open_paused, shows, year }

with test_tabs

const eastward = [(20.0, 15.0), (80.0, 15.0)]

test "a stroke becomes a river from edge to edge, with a country on each side, and starts to run" {
  tab = open_paused()
  visitor.drag(tab, eastward)
  expect year(tab) == 1400
  for x in [1.0, 45.0, 99.0] { expect shows(tab, (x, 15.22), sheet.river_water) }
  expect shows(tab, (5.0, 5.0), sheet.land_color(:left))
  expect shows(tab, (5.0, 25.0), sheet.land_color(:right))
  wait(1s)
  expect year(tab) > 1400
}

test "a stroke that won't do gets advice, and leaves the map alone" {
  tab = open_paused()
  visitor.drag(tab, [(50.0, 30.0)])
  expect tab.is_visible("Drag a longer line across the map to make a border.")
  visitor.drag(tab, [(2.0, 8.0), (8.0, 2.0)])
  expect tab.has_text(css(".toasts"), "leaves one country almost no land")
  expect year(tab) == 1660 and tab.is_disabled("Undo")
}

test "Escape drops a stroke that's half drawn" {
  tab = open_paused()
  visitor.press_and_move(tab, eastward)
  expect tab.count(css(".drawn")) == 1
  tab.press("escape")
  tab.pointer_up()
  expect tab.count(css(".drawn")) == 0 and year(tab) == 1660
}

test "a finger draws, but not if it's interrupted or joined by another" {
  tab = open_paused()
  ending = each("lifted", "canceled", "joined")
  visitor.finger_down(tab, eastward[0], 1)
  visitor.finger_move(tab, eastward[1], 1)
  if ending == "joined" { visitor.finger_down(tab, (50.0, 50.0), 2) }
  if ending == "canceled" { tab.cancel_touch() } else { tab.finger_up() }
  expect year(tab) == if ending == "lifted" { 1400 } else { 1660 }
  expect tab.count(css(".drawn")) == 0
}

test "Undo brings back the map that a new border replaced, and Redo the new one" {
  tab = open_paused()
  draw_border(tab, eastward)
  tab.click("Surprise me")
  expect not shows(tab, (1.0, 15.22), sheet.river_water)
  tab.click("Undo")
  expect shows(tab, (1.0, 15.22), sheet.river_water) and tab.is_visible("Play")
  tab.press("control+z")
  expect year(tab) == 1660 and tab.is_disabled("Undo")
  tab.click("Redo")
  expect year(tab) == 1400 and shows(tab, (1.0, 15.22), sheet.river_water)
}
