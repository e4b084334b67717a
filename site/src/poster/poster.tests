// The ground, the border and the key, as they're seen on the page.
import test_tabs { BrowserTab }

import ../geometry/point { Point }
import ../river/era { eras }
import ../testing/maps { opening_map_in }
import ../testing/visitor { open_paused, shows }

with test_tabs

// Which country's ink crosses a short line to the east of a place, if either does.
fn hatching_at(tab: BrowserTab, x: F64, y: F64) -> Bank? {
  seen = List.filled_by(7, i => visitor.color_at(tab, (x + F64(i) * 0.1, y)))
  darkest = try seen.min_by(color => color.r + color.g + color.b)
  if darkest.b > 150 { return none }
  if darkest.r > darkest.g { :left } else { :right }
}

test "land between the border and the river is hatched for its owner, and other land isn't" {
  survey = opening_map_in(1660)
  tab = open_paused()
  tab.click("Old channels")

  // On a line down the map, look halfway between the two, wherever each crosses it just once.
  var owners = Set<Bank>()
  for x in 5000..95_000 by 2000 {
    border_y = only_crossing(survey.border(), x) else continue
    river_y = only_crossing(survey.river().points, x) else continue
    if (river_y - border_y).abs() < 4.0 { continue }
    owner = if river_y < border_y { Bank.left } else { Bank.right }
    expect hatching_at(tab, F64(x) / 1000.0, (river_y + border_y) / 2.0) == owner
    owners.add(owner)
  }

  expect owners.size == 2
  expect hatching_at(tab, 15.0, 2.0) is none and hatching_at(tab, 15.0, 58.0) is none
}

// How many kilometers down a line is at x, unless it's steep or doubles back there.
fn only_crossing(line: [Point], x: Int) -> F64? {
  near = line.filter(point => (point.x - x).abs() < 1200).map(point => point.y)
  (top, bottom) = (try near.min(), try near.max())
  if bottom - top < 3000 { F64(top + bottom) / 2000.0 } else { none }
}

test "an era's channel stays on the map in its own color, until old channels are hidden" {
  tab = open_paused()
  tab.type("Year", "1540")
  survey = opening_map_in(1540)
  tab.click("Stranded land")

  // The 1500 channel's furthest point from the river of 1540 has nothing on top of it.
  point = survey.river_in(1500).points.max_by(past => {
    (survey.river().points + survey.border()).map(other => other.squared_distance(past)).min()
      else 0
  }) else panic("a river has points")

  place = (F64(point.x) / 1000.0, F64(point.y) / 1000.0)
  expect shows(tab, place, eras[2].color)
  tab.click("Old channels")
  expect not shows(tab, place, eras[2].color)
  tab.click("Old channels")
  tab.type("Year", "1450")
  expect not shows(tab, place, eras[2].color)
}

test "the border stays dashed where it was drawn, with pale ground where the river has passed" {
  set_time_limit(120s)
  tab = open_paused()
  visitor.draw_border(tab, visitor.eastward)
  visitor.play_until(tab, 1560)
  tab.click("Stranded land")
  expect visitor.colors_along(tab, (40.0, 15.0), 8).count(color => color.r + color.b < 160) > 15

  // This is the color of the era of 1500, mixed with the paper's.
  expect List
    .filled_by(100, i => (20.0 + F64(i) * 0.6, 16.5))
    .any(place => shows(tab, place, "#dbad98"))
}

test "the poster's key gives each country its own figure" {
  var survey = opening_map_in(1400)
  var has_scraps = [false, false]
  while has_scraps[0] == has_scraps[1] {
    survey.pass_spring()
    scraps = stranded.scraps(survey.border(), survey.river().points)
    for i, owner in Bank.all { has_scraps[i] = scraps.any(scrap => scrap.owner == owner) }
  }

  tab = open_paused()
  tab.type("Year", "{survey.year}")

  // Only a figure runs this far along its line, since "none" is short.
  for i, y in [66.7, 69.8] {
    expect visitor.colors_along(tab, (85.0, y), 3).any(color => color.r < 180) == has_scraps[i]
  }
}
