// Drawing a new border on a map that has rock.
import test_tabs { BrowserTab, css, wait }

import ../files/map_file
import ../geometry/point { Point }
import ../poster/sheet
import ../river/rock { Site }
import ../testing/maps { erased_dab }
import ../testing/visitor {
  drag, dress, figures, open_paused, play_until, saved_map, shows, shows_rock, year,
}

with test_tabs

const west = (15.0, 10.0)
const east = (85.0, 52.0)

// The stones that came or went in a year.
data Change { year: Int, sites: List<Site> }

// All that has happened to the rock of the map on the page, read from its file.
fn changes(tab: BrowserTab) -> List<Change> {
  var found = List<Change>()
  for i, entry in map_file.read(saved_map(tab).body).entries {
    sites = rock.changed_sites(entry.rock_changes)
    if not sites.is_empty() { found.push(Change { year: 1400 + i, sites }) }
  }

  found
}

fn from_1400(sites: [Site]) -> List<Change> { [Change { year: 1400, sites }] }

// Whether the poster has rock in the west, and in the east.
fn dabs_shown(tab: BrowserTab) -> (Bool, Bool) { (shows_rock(tab, west), shows_rock(tab, east)) }

fn use_tool(tab: BrowserTab, tool: Str, places: [(F64, F64)]) {
  tab.click(tool)
  drag(tab, places)
}

// Draws a straight border, which begins to play, and pauses it.
fn draw_along(tab: BrowserTab, y: F64) {
  tab.click("Border")
  visitor.draw_border(tab, [(3.0, y), (97.0, y)])
  expect year(tab) == 1400
}

// The opening map with a dab in the west and one in the east, and their stones.
fn with_dabs() -> (BrowserTab, List<Site>) {
  tab = open_paused()
  for place in [west, east] { use_tool(tab, "Rock", [place]) }
  [dabs] = changes(tab) else panic("both were painted in one year")
  expect dabs.year == 1660 and dabs_shown(tab) == (true, true)
  (tab, dabs.sites)
}

test "a new border has the same rock from 1400 to 2000, the same names, and all else afresh" {
  set_time_limit(480s)
  (tab, dabs) = with_dabs()
  tab.type("Left bank", "Arden")
  tab.click("Old channels")
  soil = map_file.read(saved_map(tab).body).soil
  draw_along(tab, 30.0)
  expect changes(tab) == from_1400(dabs) and dabs_shown(tab) == (true, true)
  expect figures(tab) == ["0 lakes", "none", "none"] and tab.count(css(".lakes li")) == 0
  expect dress(tab) == (["Serrin", "Arden", "Ostmere"], false, true)
  expect map_file.read(saved_map(tab).body).soil != soil
  play_until(tab, 2000)
  expect changes(tab) == from_1400(dabs) and dabs_shown(tab) == (true, true)
}

test "a border and its rock are one step of Undo, and of Redo" {
  set_time_limit(240s)
  (tab, dabs) = with_dabs()
  earlier = saved_map(tab).body
  draw_along(tab, 30.0)
  tab.click("Undo")
  expect year(tab) == 1660 and dabs_shown(tab) == (true, true) and saved_map(tab).body == earlier
  expect figures(tab) == ["4 lakes", "298 km² in 7 scraps", "236 km² in 6 scraps"]
  tab.click("Redo")
  expect year(tab) == 1400 and changes(tab) == from_1400(dabs) and tab.is_disabled("Redo")
  tab.click("Undo")
  tab.type("Year", "1659")
  expect dabs_shown(tab) == (false, false)
}

// The west is dabbed in 1660 and the east in 1700, and the west is erased in 1800.
fn with_changing_rock() -> (BrowserTab, List<Site>, List<Site>) {
  tab = open_paused()
  use_tool(tab, "Rock", [west])
  play_until(tab, 1700)
  use_tool(tab, "Rock", [east])
  play_until(tab, 1800)
  use_tool(tab, "Eraser", [west])
  [first, second, erased] = changes(tab) else panic("the rock changed in three years")
  expect (first.year, second.year) == (1660, 1700)
  expect erased == Change { year: 1800, sites: first.sites }
  (tab, first.sites, second.sites)
}

test "it's the rock of the year that's shown which stays, and Undo brings back every year's" {
  set_time_limit(480s)
  (tab, first, second) = with_changing_rock()
  for (shown, expected, dabs) in [
    (1500, List<Change>(), (false, false)),
    (1680, from_1400(first), (true, false)),
    (1750, from_1400(first + second), (true, true)),
    (1800, from_1400(second), (false, true)),
  ] {
    tab.type("Year", "{shown}")
    earlier = saved_map(tab).body
    draw_along(tab, 30.0)
    expect changes(tab) == expected and dabs_shown(tab) == dabs
    tab.click("Undo")
    expect saved_map(tab).body == earlier
  }
}

test "if the years go by during a stroke, it's the year in which the stroke ends that counts" {
  set_time_limit(480s)
  (tab, first, second) = with_changing_rock()
  tab.type("Year", "1650")
  for button in ["Border", "Play"] { tab.click(button) }
  visitor.press_and_move(tab, [(3.0, 30.0), (97.0, 30.0)])
  while year(tab) < 1700 { wait(200ms) }
  tab.pointer_up()
  expect changes(tab) == from_1400(first + second)
}

test "rock that stayed can be erased and added to, and stays again for the next border" {
  set_time_limit(480s)
  (tab, dabs) = with_dabs()
  draw_along(tab, 30.0)
  play_until(tab, 1500)
  use_tool(tab, "Eraser", [west])
  tab.type("Year", "1499")
  expect dabs_shown(tab) == (true, true)
  tab.type("Year", "1500")
  draw_along(tab, 25.0)
  expect changes(tab) == from_1400(dabs.filter(site => site.middle().x > 50_000))
  expect dabs_shown(tab) == (false, true)
  use_tool(tab, "Rock", [west])
  draw_along(tab, 30.0)
  expect changes(tab) == from_1400(dabs)
}

test "a gorge that was painted for another river holds the new one" {
  set_time_limit(480s)
  tab = open_paused()
  draw_along(tab, 55.0)
  for y in [25.5, 34.5] { use_tool(tab, "Rock", [(30.0, y), (70.0, y)]) }
  bands = changes(tab)
  draw_along(tab, 30.0)
  play_until(tab, 2000)
  expect changes(tab) == bands
  for x in [45.0, 50.0, 55.0] {
    expect any step in 0..=20 { shows(tab, (x, 29.0 + F64(step) / 10.0), sheet.river_water) }
  }
}

test "a border that's drawn through rock cuts a gorge, and Undo fills it again" {
  set_time_limit(240s)
  (tab, dabs) = with_dabs()
  draw_along(tab, 10.0)
  expect changes(tab) == from_1400(dabs.filter(site => (site.middle().y - 10_000).abs() >= 1000))
  expect shows(tab, (15.0, 10.22), sheet.river_water)
  expect shows_rock(tab, (15.0, 8.0)) and shows_rock(tab, (15.0, 11.5))
  tab.click("Undo")
  expect changes(tab) == [Change { year: 1660, sites: dabs }]
}

test "a stroke that's refused or dropped changes nothing, and Surprise me starts on bare land" {
  set_time_limit(480s)
  (tab, _) = with_dabs()
  draw_along(tab, 30.0)
  drawn = saved_map(tab).body
  drag(tab, [(50.0, 5.0), (52.0, 5.0)])
  expect tab.is_visible("Drag a longer line across the map to make a border.")
  drag(tab, [(2.0, 8.0), (8.0, 2.0)])
  expect tab.has_text(css(".toasts"), "leaves one country almost no land")
  visitor.press_and_move(tab, [(3.0, 10.0), (97.0, 10.0)])
  tab.press("escape")
  tab.pointer_up()
  expect saved_map(tab).body == drawn and tab.is_visible("Play")

  for button in ["Surprise me", "Pause"] { tab.click(button) }
  play_until(tab, 1450)
  expect changes(tab) == [] and dabs_shown(tab) == (false, false)
  tab.click("Undo")
  expect saved_map(tab).body == drawn and dabs_shown(tab) == (true, true)
  tab.click("Undo")
  expect year(tab) == 1660
}

test "the Border tool's hint and How it works say that the rock stays" {
  tab = open_paused()
  expect tab.has_text(css("[aria-label=Tools] .hint"), "the rock stays")
  tab.click("How it works")
  expect tab.has_text(css("dialog"), "When you draw a new border, the rock stays")
}

test "a map with rock that stayed is the same from its file, from the shelf and after a reload" {
  set_time_limit(900s)
  (home, dabs) = with_dabs()
  draw_along(home, 30.0)
  play_until(home, 2000)
  file = saved_map(home).body
  expect visitor.keep_map(home) == "Kept in My maps."
  expected = posters(home)
  wait(2s)

  away = open_paused(browser: "friend")
  visitor.open_file(away, file)
  home.reload()
  wait(2s)
  expect saved_map(home).body == file and posters(home) == expected
  for button in ["Surprise me", "My maps", "Open Serrin, 2000"] { home.click(button) }
  wait(2s)
  for tab in [away, home] {
    expect saved_map(tab).body == file and changes(tab) == from_1400(dabs)
    expect posters(tab) == expected
  }
}

fn posters(tab: BrowserTab) -> List<List<u8>> {
  var pictures = List<List<u8>>()
  for shown in ["1400", "2000"] {
    tab.type("Year", shown)
    pictures.push(visitor.saved_poster(tab).body)
  }

  pictures
}

test "a map from an earlier page opens as it was, and its rock stays for a new border" {
  set_time_limit(240s)
  tab = open_paused()
  visitor.open_file(tab, erased_dab)
  expect figures(tab)[..2] == ["14 lakes", "274 km² in 4 scraps"]
  expect saved_map(tab).body == erased_dab
  [dab, erased] = changes(tab) else panic("the rock changed in two years")
  expect dab.year == 1660 and erased == Change { year: 1800, sites: dab.sites }
  tab.type("Year", "1700")
  draw_along(tab, 15.0)
  expect changes(tab) == from_1400(dab.sites) and shows_rock(tab, (64.0, 37.0))
}

test "a slip at the end of a stroke leaves a far range whole, and the dotted line says so" {
  set_time_limit(120s)
  tab = open_paused()
  use_tool(tab, "Rock", [(96.0, 3.0), (96.0, 22.0)])
  range = changes(tab)[0].sites
  tab.click("Border")
  visitor.press_and_move(tab, [(3.0, 30.0), (97.0, 30.0), (95.5, 30.0)])
  dotted = tab.attribute(css(".planned"), "points") else ""
  tab.pointer_up()
  tab.click("Pause")
  line = map_file.read(saved_map(tab).body).line
  expect line[line.size - 1].is_within(1000, Point { x: 100_000, y: 30_000 })
  expect dotted == line.map(sheet.place_of).map(place => "{place.x},{place.y}").join(" ")
  expect year(tab) == 1400 and figures(tab)[0] == "0 lakes" and changes(tab) == from_1400(range)
}
