import test_tabs { BrowserTab, css, wait }

import ../poster/look { Look }
import ../river/era { Year }
import ../river/survey { Survey }
import ../testing/maps { carved, file_of, narrow, opening_map_in, record_of }
import ../testing/visitor {
  choose_file, dress, eastward, figures, messages, open_file, open_paused, saved_map, year,
}

with test_tabs

const vltava = Look { river: "Vltava, Влтава", shows_channels: false }

// The opening map, played until one year and slid back to another.
fn slid_back(until: Year, shown: Year) -> Survey {
  var survey = opening_map_in(until)
  survey.wind_to(shown)
  survey
}

fn vltava_file(until: Year, shown: Year) -> List<u8> {
  file_of(slid_back(until, shown), look: vltava)
}

test "a saved map opens in a fresh browser, paused in its year and with the same posters" {
  set_time_limit(240s)
  home = open_paused()
  visitor.play_until(home, 2000)
  home.type("Year", "1900")
  home.type("River", "Vltava, Влтава")
  home.click("Old channels")
  file = saved_map(home)
  expect file.name == "meander-1900.map"

  away = open_paused(browser: "friend")
  away.click("Play")
  open_file(away, file.body)
  expect year(away) == 1900 and away.is_visible("Play")
  expect dress(away) == (["Vltava, Влтава", "Valdoria", "Ostmere"], false, true)
  expect figures(away) == ["12 lakes", "396 km² in 4 scraps", "502 km² in 4 scraps"]
  expect away.texts(css(".lakes .later")) == ["1909", "1995"]
  expect saved_map(away).body == file.body
  expect visitor.saved_poster(away).body == visitor.saved_poster(home).body
  for tab in [home, away] { tab.type("Year", "2000") }
  expect figures(away) == ["14 lakes", "273 km² in 4 scraps", "519 km² in 3 scraps"]
  expect visitor.saved_poster(away).body == visitor.saved_poster(home).body
}

test "rock that was painted as the years went by on Fast is in the opened map, which plays on" {
  set_time_limit(240s)
  home = open_paused()
  for button in ["Rock", "Fast", "Play"] { home.click(button) }
  visitor.press_and_move(home, [(10.0, 30.0)])
  for step in 1..8 {
    wait(200ms)
    visitor.point_at(home, (10.0 + 10.0 * F64(step), 30.0))
  }

  home.pointer_up()
  home.click("Pause")
  (saved_in, file) = (year(home), saved_map(home).body)
  expect map_file.read(file).entries.count(entry => not entry.rock_changes.is_empty()) == 8

  away = open_paused(browser: "friend")
  open_file(away, file)
  away.type("Year", "2000")
  expect year(away) == saved_in
  for tab in [home, away] { visitor.play_until(tab, 2000) }
  expect saved_map(away).body == saved_map(home).body
  for (x, y) in [(70.0, 10.0), (70.0, 52.0), (40.0, 30.0)] {
    expect visitor.colors_along(away, (x, y), 2) == visitor.colors_along(home, (x, y), 2)
  }
}

fn with_arden() -> BrowserTab {
  tab = open_paused()
  visitor.draw_border(tab, eastward)
  tab.type("Left bank", "Arden")
  tab
}

test "opening is one step of Undo, and the only kind that brings back names and checkboxes" {
  set_time_limit(120s)
  tab = with_arden()
  drawn = saved_map(tab).body
  open_file(tab, vltava_file(2000, 1900))
  expect year(tab) == 1900 and tab.value("Left bank") == "Valdoria"
  tab.click("Undo")
  expect year(tab) == 1400 and dress(tab) == (["Serrin", "Arden", "Ostmere"], true, true)
  expect saved_map(tab).body == drawn
  tab.click("Undo")
  expect year(tab) == 1660 and tab.value("Left bank") == "Arden"
  for _ in 0..2 { tab.click("Redo") }
  expect year(tab) == 1900
    and dress(tab) == (["Vltava, Влтава", "Valdoria", "Ostmere"], false, true)

  tab.click("Rock")
  visitor.drag(tab, [(5.0, 55.0)])
  tab.type("Right bank", "Brenn")
  tab.click("Undo")
  expect tab.value("Right bank") == "Brenn" and tab.count(css(".lakes .later")) == 2
  tab.type("Right bank", "Wu")
  tab.click("Redo")
  expect tab.value("Right bank") == "Wu" and tab.count(css(".lakes .later")) == 0
}

test "whatever isn't a whole map is refused, and leaves the map and Undo as they were" {
  set_time_limit(240s)
  tab = with_arden()
  file = vltava_file(2000, 1900)
  open_file(tab, file)
  var forged = record_of(slid_back(2000, 1500), look: vltava)
  forged.entries[300].fingerprint ^= 1
  for (contents, reason) in [
    (List<u8>(), "It isn't a map's file."),
    (visitor.saved_poster(tab).body, "It isn't a map's file."),
    (copy file[..file.size / 2], "The map is damaged, or part of it is missing."),
    (map_file.write(forged), "The map wouldn't come back exactly as it was saved."),
  ] {
    open_file(tab, contents)
    expect messages(tab) == "That couldn't be opened. {reason}"
    expect saved_map(tab).body == file
    wait(10s)
  }

  tab.click("Undo")
  expect tab.value("Left bank") == "Arden"
}

test "a file that's dropped anywhere on the page opens" {
  set_time_limit(120s)
  tab = open_paused()
  tab.add_file("mine.map", "", vltava_file(1420, 1410))
  tab.drop_files(each(css(".sheet"), css("h1"), "River"), ["mine.map"])
  wait(1s)
  expect year(tab) == 1410 and tab.is_enabled("Undo")
}

// In a test, each call of a worker takes 10 ms. So a finished map takes 1.2 s.
test "after a second the page says that it's opening a map, and Cancel leaves things as they were" {
  set_time_limit(120s)
  tab = open_paused()
  choose_file(tab, vltava_file(2000, 1900))
  wait(900ms)
  expect messages(tab) == ""
  tab.type("Year", "1500")
  wait(150ms)
  expect messages(tab).starts_with("Opening the map…") and year(tab) == 1500
  is_canceled = each(true, false)
  if is_canceled {
    for key in ["F8", "enter"] { tab.press(key) }
  }

  wait(2s)
  expect messages(tab) == "" and tab.is_disabled("Undo") == is_canceled
  expect (year(tab), tab.value("River"))
    == if is_canceled { (1500, "Serrin") } else { (1900, vltava.river) }
}

test "a second map takes the place of one that's being opened, but a file that's no map doesn't" {
  set_time_limit(120s)
  tab = open_paused()
  is_map = each(true, false)
  choose_file(tab, vltava_file(2000, 1900))
  wait(200ms)
  open_file(tab, if is_map { vltava_file(1420, 1410) } else { [] })
  expect year(tab) == if is_map { 1410 } else { 1900 }
  tab.click("Undo")
  expect year(tab) == 1660 and tab.is_disabled("Undo")
}

test "a stroke that's under way when a map opens doesn't go on to that map" {
  set_time_limit(120s)
  tab = open_paused()
  file = vltava_file(1700, 1500)
  tab.click("Rock")
  choose_file(tab, file)
  visitor.press_and_move(tab, [(10.0, 5.0)])
  wait(2s)
  visitor.point_at(tab, (50.0, 5.0))
  tab.pointer_up()
  expect saved_map(tab).body == file
}

test "of two dropped files the first opens, and opening it again undoes its names and checkboxes" {
  set_time_limit(240s)
  tab = open_paused()
  tab.add_file("narrow.map", "", narrow)
  tab.add_file("carved.map", "", carved)
  tab.drop_files(css(".sheet"), ["narrow.map", "carved.map"])
  wait(4s)
  expect year(tab) == 2000 and figures(tab)[0] == "2 lakes" and saved_map(tab).body == narrow
  as_saved = visitor.saved_poster(tab).body
  tab.type("Right bank", "Brenn")
  tab.click("Old channels")
  as_changed = visitor.saved_poster(tab).body
  expect as_changed != as_saved

  open_file(tab, narrow)
  expect tab.value("Right bank") == "Kingdom of Ostmere" and tab.is_checked("Old channels")
  expect visitor.saved_poster(tab).body == as_saved
  tab.click("Undo")
  expect tab.value("Right bank") == "Brenn" and not tab.is_checked("Old channels")
  expect visitor.saved_poster(tab).body == as_changed
  tab.click("Undo")
  expect year(tab) == 1660 and figures(tab)[0] == "4 lakes" and tab.is_disabled("Undo")
  expect dress(tab) == (["Serrin", "Valdoria", "Ostmere"], true, true)
}
