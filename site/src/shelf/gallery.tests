import test_tabs { BrowserTab, becomes_true, css, wait }

import ../testing/visitor { figures, keep_map, listed, open_paused, saved_map, year }

with test_tabs

const kept = "Kept in My maps."
const full = "The shelf is full, with 12 maps. Remove one in My maps to keep this one."

fn open_kept(tab: BrowserTab, title: Str) {
  tab.click("My maps")
  tab.click("Open {title}")
  wait(2s)
}

fn remove_kept(tab: BrowserTab, title: Str, answer: Str = "Remove") {
  tab.click("My maps")
  tab.click("Remove {title}")
  tab.click(css("dialog.confirm button", text: answer))
  tab.click("Close")
}

// Keeps the map as it was in each of so many years.
fn keep_years(tab: BrowserTab, count: Int) {
  for shown in 1401..1401 + count {
    tab.type("Year", "{shown}")
    expect keep_map(tab) == kept
  }
}

test "a map is kept once, and working on it after it's opened doesn't change the shelf's copy" {
  set_time_limit(480s)
  tab = open_paused()
  expect listed(tab) == []
  original = saved_map(tab).body
  expect keep_map(tab) == kept and keep_map(tab) == "This very map is already in My maps."
  open_kept(tab, "Serrin, 1660")
  expect keep_map(tab) == "This very map is already in My maps."
  tab.click("Rock")
  for dab in 0..25 { visitor.drag(tab, [(4.0 * F64(dab), 55.0)]) }
  for _ in 0..25 { tab.press("s") }
  tab.reload()
  wait(2s)
  expect listed(tab) == ["Serrin 1660"]
  open_kept(tab, "Serrin, 1660")
  expect year(tab) == 1660 and saved_map(tab).body == original
  expect figures(tab) == ["4 lakes", "298 km² in 7 scraps", "236 km² in 6 scraps"]
}

test "the shelf holds twelve, newest first, and takes another once one is removed" {
  set_time_limit(480s)
  tab = open_paused()
  keep_years(tab, 12)
  twelve = List.filled_by(12, i => "Serrin {1412 - i}")
  expect listed(tab) == twelve and keep_map(tab) == "This very map is already in My maps."
  tab.type("River", " ")
  expect keep_map(tab) == full and listed(tab) == twelve
  remove_kept(tab, "Serrin, 1405", answer: "Cancel")
  expect listed(tab) == twelve
  remove_kept(tab, "Serrin, 1405")
  expect keep_map(tab) == kept
  expect listed(tab) == ["River 1412"] + twelve.filter(title => title != "Serrin 1405")
}

// A test lets each tab's storage finish before the next step, so this doesn't try the lock.
test "of several tabs that keep a map, just one gets the shelf's last place" {
  set_time_limit(480s)
  tabs = [open_paused(), open_paused(), open_paused()]
  keep_years(tabs[0], 11)
  for i, tab in tabs { tab.type("Year", "{1500 + i}") }
  for tab in tabs { tab.click("Keep") }
  while tabs.any(tab => visitor.messages(tab) == "") { wait(100ms) }
  expect tabs.map(visitor.messages).sorted() == [kept, full, full]
  for tab in tabs { expect listed(tab).size == 12 }
}

test "an open list follows what another tab keeps and removes" {
  set_time_limit(120s)
  (one, other) = (open_paused(), open_paused())
  one.click("My maps")
  keep_years(other, 2)
  expect one.texts(css(".gallery li p")) == ["Serrin 1402", "Serrin 1401"]
  remove_kept(other, "Serrin, 1402")
  expect becomes_true(2s, () => one.texts(css(".gallery li p")) == ["Serrin 1401"])
}

test "a map that there's no room for isn't said to be kept, and the others still open" {
  set_time_limit(120s)
  tab = open_paused()
  expect keep_map(tab) == kept
  tab.set_storage_full(true)
  visitor.draw_border(tab, visitor.eastward)
  expect keep_map(tab).starts_with("This map couldn't be kept.")
  expect listed(tab) == ["Serrin 1660"] and saved_map(tab).name == "meander-1400.map"
  wait(2s)
  tab.reload()
  expect tab.browser_messages() == ["Leave site?"]
  tab.type("Year", "1500")
  open_kept(tab, "Serrin, 1660")
  expect year(tab) == 1660
}

test "a map on the shelf that can't be read stays listed until it's removed" {
  set_time_limit(120s)
  tab = open_paused()
  tab.store_file("shelf/1 x", "no map")
  expect keep_map(tab) == kept
  expect listed(tab) == ["Serrin 1660", "This map can't be read."]
  remove_kept(tab, "the unreadable map")
  expect listed(tab) == ["Serrin 1660"]
}

test "each map on the shelf has a picture, and the list fits a phone" {
  set_time_limit(120s)
  tab = open_paused()
  tab.resize(360, 740)
  tab.type("River", "W".repeat(24))
  keep_years(tab, 3)
  tab.click("My maps")
  box = tab.bounding_box(css(".gallery"))
  expect box.x >= 0.0
    and box.x + box.width <= 360.0
    and not tab.overflows_horizontally(css(".gallery, .gallery li"))
  expect tab.bounding_boxes(css(".gallery img")).count(picture => picture.width > 100.0) == 3
}

test "Keep takes the year that's shown as it's pressed, and play goes on" {
  set_time_limit(120s)
  tab = open_paused()
  tab.click("Play")
  wait(1s)
  pressed_in = year(tab)
  expect keep_map(tab) == kept
  wait(1s)
  expect listed(tab) == ["Serrin {pressed_in}"] and year(tab) > pressed_in
}

test "a map can be kept, opened and removed by keyboard" {
  set_time_limit(120s)
  tab = open_paused()
  tab.press_in("Keep", "enter")
  while visitor.messages(tab) == "" { wait(100ms) }
  tab.type("Year", "1500")
  tab.focus("Keep")
  for key in ["tab", "enter", "tab", "enter"] { tab.press(key) }
  wait(2s)
  expect year(tab) == 1660 and tab.is_focused("My maps")
  for key in ["enter", "tab", "tab", "enter"] { tab.press(key) }
  tab.press_in(css("dialog.confirm button", text: "Remove"), "enter")
  expect tab.has_text(css(".gallery"), "The shelf is empty.")
  tab.press("escape")
  expect tab.count(css("dialog")) == 0
}
