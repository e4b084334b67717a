import random
import test_tabs { BrowserTab, css, open_tab, wait }

import ../files/map_file
import ../poster/look { Look }
import ../testing/maps { carved, file_of, narrow, opening_map_in }
import ../testing/visitor {
  draw_border, eastward, keep_map, listed, messages, open_paused, saved_map, year,
}

with test_tabs

// Every page so far has stored its map under this key.
const key = "current"

const warning = "This browser can't remember your map. Its storage is full or switched off."

// Reloads, and returns whether the browser asked first.
fn asks_to_reload(tab: BrowserTab, then_wait: Duration = 2s) -> Bool {
  before = tab.browser_messages().size
  tab.reload()
  tab.set_frame_rate(5)
  wait(then_wait)
  tab.browser_messages()[before..].has("Leave site?")
}

fn remembered_by(tab: BrowserTab) -> List<u8>? { tab.stored_file(key)?.body }

test "the opening map isn't remembered for being played, slid, saved or kept" {
  set_time_limit(120s)
  tab = open_tab("/")
  tab.set_frame_rate(5)
  while year(tab) < 1700 { wait(1s) }
  tab.type("Year", "1500")
  _ = saved_map(tab)
  _ = keep_map(tab)
  wait(2s)
  tab.reload()
  expect year(tab) == 1660 and tab.is_visible("Pause") and messages(tab) == ""
  expect tab.browser_messages() == [] and remembered_by(tab) is none
}

test "a dab of rock comes back after a reload, paused in the year that was shown" {
  set_time_limit(120s)
  tab = open_tab("/")
  tab.set_frame_rate(5)
  wait(1s)
  tab.click("Pause")
  painted_in = year(tab)
  tab.click("Rock")
  visitor.drag(tab, [(5.0, 55.0)])
  tab.type("Year", "1500")
  wait(2s)
  expect not asks_to_reload(tab)
  expect year(tab) == 1500 and tab.is_visible("Play") and tab.is_disabled("Undo")
  for shown in [painted_in - 1, painted_in] {
    tab.type("Year", "{shown}")
    expect visitor.shows_rock(tab, (5.0, 55.0)) == (shown == painted_in)
  }
}

test "whatever has been made is remembered, and the browser asks first just if it couldn't be" {
  set_time_limit(120s)
  made = each(
    "nothing",
    "border",
    "rock",
    "undone rock",
    "name",
    "old name",
    "untick",
    "surprise",
    "file",
  )
  is_full = each(false, true)
  tab = open_paused()
  tab.set_storage_full(is_full)
  tab.type("Year", "1410")
  tab.click(if made.ends_with("rock") { "Rock" } else { "Border" })
  match made {
    "nothing" => {}
    "name" | "old name" => tab.type("River", "Wend")
    "untick" => tab.click("Stranded land")
    "surprise" => for letter in ["s", "p"] { tab.press(letter) }
    "file" => visitor.open_file(tab, saved_map(tab).body)
    "border" => draw_border(tab, eastward)
    else => visitor.drag(tab, [(20.0, 5.0), (80.0, 15.0)])
  }

  if made == "undone rock" { tab.click("Undo") }
  if made == "old name" { tab.type("River", "Serrin") }
  wait(2s)
  file = saved_map(tab).body
  is_lost = is_full and made != "nothing"
  expect tab.has_text(css("main > footer"), warning) == is_lost
    and (messages(tab) == warning) == is_lost
  expect asks_to_reload(tab) == is_lost
  if is_full or made == "nothing" {
    expect year(tab) == 1660
  } else {
    expect saved_map(tab).body == file
  }
}

test "a map that's playing is never two seconds ahead of the remembered one" {
  set_time_limit(120s)
  tab = open_paused()
  visitor.drag(tab, eastward)
  wait(1s)
  for _ in 0..8 {
    shown = year(tab)
    wait(1s)
    expect map_file.read(remembered_by(tab) else []).year >= shown
  }
}

test "a change that isn't remembered yet makes the browser ask" {
  set_time_limit(120s)
  tab = open_paused()
  tab.click("Old channels")
  tab.click("Stranded land")
  expect asks_to_reload(tab)
}

test "the last map to be changed in any tab is remembered, and replaces none that's open" {
  set_time_limit(240s)
  a = open_paused()
  draw_border(a, eastward)
  _ = keep_map(a)
  wait(2s)
  drawn = saved_map(a).body
  b = open_paused()
  wait(2s)
  expect saved_map(b).body == drawn
  for letter in ["s", "p"] { b.press(letter) }
  _ = keep_map(b)
  wait(2s)
  surprise = saved_map(b).body
  expect saved_map(a).body == drawn and surprise != drawn
  expect listed(a).size == 2 and listed(b).size == 2
  expect not asks_to_reload(b) and asks_to_reload(a)
  c = open_paused()
  wait(2s)
  expect saved_map(c).body == surprise
}

test "of two tabs that change at almost the same time, the later is remembered" {
  set_time_limit(120s)
  (a, b) = (open_paused(), open_paused())
  order = each("aab", "abba", "babab").bytes.map(letter => if letter == 'a' { a } else { b })
  for i, tab in order {
    tab.type("River", "{i}")
    wait(50ms)
  }

  wait(2s)
  last = order[order.size - 1]
  expect remembered_by(a) == saved_map(last).body
  expect not asks_to_reload(last) and asks_to_reload(if last == a { b } else { a })
}

// It takes a little over a second to open.
fn finished_in_storage() -> BrowserTab {
  tab = open_paused()
  tab.click("Old channels")
  visitor.play_until(tab, 2000)
  wait(2s)
  tab
}

test "coming back doesn't replace what another tab has changed meanwhile" {
  set_time_limit(240s)
  a = finished_in_storage()
  b = open_paused()
  wait(200ms)
  a.type("Year", "1500")
  wait(3s)
  expect year(b) == 2000 and remembered_by(a) == saved_map(a).body
  expect asks_to_reload(b) and year(b) == 1500
}

test "coming back can be canceled, and loses nothing that's made meanwhile" {
  set_time_limit(240s)
  tab = finished_in_storage()
  file = remembered_by(tab)
  tab.reload()
  wait(1050ms)
  expect tab.count(css(".waiting")) == 1
  is_canceled = each(true, false)
  if is_canceled { tab.click("Cancel") } else { tab.type("River", "Wend") }
  expect tab.count(css(".waiting")) == 0
  wait(2s)
  expect remembered_by(tab) == file and year(tab) == if is_canceled { 1660 } else { 2000 }
  if not is_canceled {
    tab.click("Undo")
    expect year(tab) == 1660 and tab.value("River") == "Wend"
  }
}

test "a remembered map that can't be read gives the opening map and a message" {
  set_time_limit(120s)
  tab = open_paused()
  tab.store_file(key, saved_map(tab).body[..500])
  expect not asks_to_reload(tab) and year(tab) == 1660 and tab.is_disabled("Undo")
  expect messages(tab).starts_with("Your last map couldn't be opened.")
  tab.type("River", "Wend")
  wait(2s)
  expect remembered_by(tab) == saved_map(tab).body
}

test "once there's room again, the map is remembered and the warning goes" {
  set_time_limit(120s)
  tab = open_paused()
  tab.set_storage_full(true)
  tab.type("River", "Wend")
  wait(2s)
  expect tab.has_text(css("main > footer"), warning)
  tab.set_storage_full(false)
  wait(2s)
  expect not tab.has_text(css("main > footer"), warning)
  expect not asks_to_reload(tab) and tab.value("River") == "Wend"
}

// Remembers the carved map with its river named Precious, and reloads. It's then on its way.
fn await_precious(tab: BrowserTab) {
  visitor.open_file(tab, carved)
  tab.type("River", "Precious")
  wait(2s)
  expect not asks_to_reload(tab, then_wait: 200ms) and tab.count(css(".waiting")) == 1
}

test "a map that's opened before the remembered one arrives ends up on top of it" {
  set_time_limit(240s)
  is_from_shelf = each(false, true)
  tab = open_paused()
  if is_from_shelf {
    visitor.open_file(tab, narrow)
    _ = keep_map(tab)
  }

  await_precious(tab)
  if is_from_shelf {
    for button in ["My maps", "Open Serrin, 2000"] { tab.click(button) }
  } else {
    visitor.choose_file(tab, narrow)
  }

  wait(4s)
  expect saved_map(tab).body == narrow and remembered_by(tab) == narrow
  tab.click("Undo")
  expect tab.value("River") == "Precious" and year(tab) == 2000 and tab.is_disabled("Undo")
  tab.click("Redo")
  expect saved_map(tab).body == narrow
}

test "leaving before the remembered map arrives asks first, and loses it only after Cancel" {
  set_time_limit(240s)
  is_canceled = each(false, true)
  tab = open_paused()
  await_precious(tab)
  if is_canceled {
    wait(850ms)
    tab.click("Cancel")
  }

  tab.click("Old channels")
  wait(if is_canceled { 2s } else { 700ms })
  expect asks_to_reload(tab) == not is_canceled
  expect (tab.value("River"), year(tab), tab.is_checked("Old channels"))
    == if is_canceled { ("Serrin", 1660, false) } else { ("Precious", 2000, true) }
}

test "Cancel drops the remembered map and one that's waiting its turn, and the browser keeps the first" {
  set_time_limit(240s)
  tab = open_paused()
  await_precious(tab)
  visitor.choose_file(tab, narrow)
  wait(850ms)
  tab.click("Cancel")
  wait(4s)
  expect (tab.value("River"), year(tab)) == ("Serrin", 1660) and tab.is_disabled("Undo")
  expect not asks_to_reload(tab)
  expect (tab.value("River"), year(tab)) == ("Precious", 2000)
}

type Deed = untick | name | draw | paint | surprise | open_map | open_junk | undo | slide | reload

// Returns whether that made something.
fn carry_out(tab: BrowserTab, deed: Deed, other_map: [u8]) -> Bool {
  match deed {
    :untick => tab.click("Stranded land")
    :name => tab.type("Left bank", "Wu")
    :draw | :paint => {
      tab.click(if deed == :draw { "Border" } else { "Rock" })
      visitor.drag(tab, eastward)
    }
    :surprise => tab.press_in("Keep", "s")
    :open_map => visitor.choose_file(tab, other_map)
    :open_junk => visitor.choose_file(tab, "junk")
    :undo => tab.press_in("Keep", "control+z")
    :slide => tab.type("Year", "1500")
    :reload => _ = asks_to_reload(tab, then_wait: 0s)
  }

  deed is :untick | :name | :draw | :paint | :surprise
}

// Each deed comes first once, and two more are drawn. All are done before the map can arrive.
test "whatever is done while the remembered map is on its way, it stays, arrives and can be reached" {
  set_time_limit(240s)
  first = each(0..Deed.all.size)
  var rng = random.new(u64(first))
  deeds = [first, rng.below(Deed.all.size), rng.below(Deed.all.size)].map(i => Deed.all[i])
  tab = open_paused()
  tab.type("Year", "1410")
  precious = file_of(opening_map_in(2000), look: Look { river: "Precious" })
  other = saved_map(tab).body
  tab.store_file(key, precious)
  _ = asks_to_reload(tab, then_wait: 0s)
  var has_made = false, is_opening = false
  for deed in deeds {
    asked = tab.browser_messages().size
    has_made = carry_out(tab, deed, other) or has_made
    is_opening = is_opening or deed == :open_map
    if deed == :reload {
      expect (tab.browser_messages().size > asked) == has_made
      (has_made, is_opening) = (false, false)
    }

    wait(300ms)
    expect remembered_by(tab) == precious
  }

  wait(3s)
  expect remembered_by(tab) == if is_opening { other } else { precious }
  if is_opening {
    expect saved_map(tab).body == other
    tab.click("Undo")
  }

  expect saved_map(tab).body == precious and tab.is_enabled("Undo") == has_made
}
