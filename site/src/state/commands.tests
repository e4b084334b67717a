import test_tabs { css }

import ../testing/visitor { open_paused, year }

with test_tabs

test "holding S down makes one surprise, so Undo still brings the map back" {
  tab = open_paused()
  tab.key_down("s")
  for _ in 0..25 { tab.key_repeat("s") }
  tab.key_up("s")
  tab.click("Undo")
  expect year(tab) == 1660
}

test "a key that's held does no more than it did when it went down" {
  key = each(all.map(command => command.keys).filter(keys => not keys.starts_with("mod+")))
  tab = open_paused()
  tab.key_down(key)
  before = (tab.screen(), visitor.colors_along(tab, (40.0, 30.0), 2))
  tab.key_repeat(key)
  expect (tab.screen(), visitor.colors_along(tab, (40.0, 30.0), 2)) == before
  tab.key_up(key)
  tab.press("control+z")
  expect year(tab) == 1660 and tab.is_disabled("Undo")
}

test "Undo and Redo do go on for as long as their keys are held" {
  tab = open_paused()
  for _ in 0..2 { tab.click("Surprise me") }
  for (modifier, button) in [("control", "Undo"), ("shift", "Redo")] {
    tab.key_down(modifier)
    tab.key_down("z")
    expect not tab.is_disabled(button)
    tab.key_repeat("z")
    expect tab.is_disabled(button)
    tab.key_up("z")
  }
}
