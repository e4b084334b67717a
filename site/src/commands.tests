import test_tabs { css }

import ./visitor { open_paused, year }

with test_tabs

test "holding S down makes one surprise, so Undo still brings the map back" {
  tab = open_paused()
  tab.key_down("s")
  for _ in 0..25 { tab.key_repeat("s") }
  tab.key_up("s")
  tab.click("Undo")
  expect year(tab) == 1660
}
