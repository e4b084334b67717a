import test_tabs

import ./visitor { open_paused, save }

with test_tabs

test "the saved poster is a PNG at three times the size, and follows what's on the page" {
  set_time_limit(120s)
  tab = open_paused()
  tab.type("Year", "1420")
  file = save(tab)
  expect file.name == "meander-1420.png" and file.body[1..].starts_with("PNG")
  expect (file.body.be32(16), file.body.be32(20)) == (some(3240), some(2460))
  tab.click("Old channels")
  expect save(tab).body != file.body
}
