import test_tabs { wait }

import ../poster/look
import ../testing/visitor { open_paused, saved_map, saved_poster, year }

with test_tabs

test "the saved poster is a PNG at three times the size, and follows what's on the page" {
  set_time_limit(120s)
  tab = open_paused()
  tab.type("Year", "1420")
  file = saved_poster(tab)
  expect file.name == "meander-1420.png" and file.body[1..].starts_with("PNG")
  expect (file.body.be32(16), file.body.be32(20)) == (some(3240), some(2460))
  tab.click("Old channels")
  expect saved_poster(tab).body != file.body
}

test "a map's file is named for the year that's shown, and has the later years too" {
  set_time_limit(120s)
  tab = open_paused()
  tab.type("Year", "1420")
  tab.type("River", "Vltava, Влтава")
  tab.click("Old channels")
  file = saved_map(tab)
  saved = map_file.read(file.body)
  expect file.name == "meander-1420.map" and saved.year == 1420 and saved.entries.size == 261
  expect saved.look == look.Look { river: "Vltava, Влтава", shows_channels: false }
}

test "play goes on while a map is saved" {
  set_time_limit(120s)
  tab = open_paused()
  tab.click("Play")
  wait(1s)
  saved_in = map_file.read(saved_map(tab).body).year
  wait(1s)
  expect 1660 < saved_in < year(tab)
}

test "whatever is put in a name's field, the map's file can be read" {
  set_time_limit(120s)
  tab = open_paused()
  typed = each("W".repeat(40), "🌊".repeat(20), "a{"🌊".repeat(20)}", "two\nlines")
  tab.type("River", "")
  tab.paste("River", typed)
  expect map_file.read(saved_map(tab).body).look.river == tab.value("River")
  expect tab.value("River").size > 8
}
