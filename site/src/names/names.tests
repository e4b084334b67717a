// The countries' names, as they're seen on the page and on the saved poster.
import random
import test_tabs { BrowserTab, TestColor, css }

import ../geometry/banks { Bank }
import ../geometry/point { Point }
import ../geometry/vector { Vector }
import ../river/sample
import ../river/survey { Survey }
import ../testing/glyphs
import ../testing/print { pixels_a_km }
import ../testing/reader { Reading, read_names }
import ../testing/shapes
import ../testing/visitor { open_paused, play_until }

with test_tabs

fn is_whole(name: Reading, typed: Str) -> Bool {
  name.letters == typed.replace(" ", "").upper_ascii() and name.is_legible and name.is_on_page
}

// What the page shows along the middle of a name.
fn colors_through(tab: BrowserTab, name: Reading) -> List<TestColor> {
  (left, right) = (F64(name.bounds.left), F64(name.bounds.right))
  y = F64(name.bounds.top + name.bounds.bottom) / 2.0 / F64(pixels_a_km)
  List.filled_by(50, i => {
    visitor.color_at(tab, ((left + (right - left) * F64(i) / 50.0) / F64(pixels_a_km), y))
  })
}

test "the opening map ends with both names whole and on open land, and its history unchanged" {
  set_time_limit(180s)
  left_bank = each("Valdoria", "Grand Duchy of Valdoria")
  tab = open_paused()
  tab.type("Left bank", left_bank)
  play_until(tab, 2000)
  names = read_names(tab)
  expect is_whole(names[0], left_bank) and names[0].is_on_open_land
  expect is_whole(names[1], "Ostmere") and names[1].is_on_open_land
  lakes = tab.texts(css(".lakes li"))
  expect lakes.size == 14 and lakes[0] == "1636" and lakes[13] == "1995"
  expect tab.texts(css(".stranded dd")) == ["273 km² in 4 scraps", "519 km² in 3 scraps"]
}

test "every letter of the alphabet is written as it was typed" {
  set_time_limit(180s)
  tab = open_paused()
  tab.type("Left bank", "Sphinx of black quartz")
  tab.type("Right bank", "Judge my vow")
  expect read_names(tab).map(name => name.letters) == ["SPHINXOFBLACKQUARTZ", "JUDGEMYVOW"]
}

test "a name that's wrapped to fit a small country reads from its top line down" {
  set_time_limit(180s)
  tab = open_paused()
  tab.type("Left bank", "Grand Duchy of Valdoria")
  visitor.draw_border(tab, [(2.0, 15.0), (14.0, 15.0), (14.0, 2.0)])
  name = read_names(tab)[0]
  expect is_whole(name, "Grand Duchy of Valdoria") and name.is_on_open_land

  // At the smallest size a capital is 0.6 km tall, so this is at least two lines, and isn't turned.
  expect 1.2 < F64(name.bounds.bottom - name.bounds.top) / F64(pixels_a_km) < 5.0
}

test "a name gets out of the way of rock, and Undo puts it back" {
  set_time_limit(180s)
  tab = open_paused()
  before = read_names(tab)
  colors = colors_through(tab, before[1])
  tab.click("Rock")
  visitor.drag(tab, [(50.0, 52.0), (55.0, 52.0)])
  names = read_names(tab)
  expect is_whole(names[1], "Ostmere") and names[1].is_on_open_land
  expect names[0] == before[0]
  tab.click("Undo")
  expect colors_through(tab, before[1]) == colors and read_names(tab) == before
}

test "a name with no open land left is written on top of the rock, on its own side" {
  set_time_limit(180s)
  tab = open_paused()
  tab.click("Rock")

  // The brush goes down from the border to the frame, once every 3 km.
  border = sample.survey(2).border()
  for km in 0..=102 by 3 {
    x = min(km, 100) * 1000
    top = border.filter(point => (point.x - x).abs() < 1000).map(point => point.y).max() else 0
    visitor.drag(tab, [(F64(x) / 1000.0, F64(top) / 1000.0 + 2.0), (F64(x) / 1000.0, 60.0)])
  }

  names = read_names(tab)
  expect is_whole(names[1], "Ostmere") and not names[1].is_on_open_land
  expect border.all(point => point.y * pixels_a_km / 1000 < names[1].bounds.top)
  expect is_whole(names[0], "Valdoria") and names[0].is_on_open_land
}

test "names that nothing comes near stay still" {
  set_time_limit(180s)
  tab = open_paused()
  before = read_names(tab)
  expect is_whole(before[0], "Valdoria") and is_whole(before[1], "Ostmere")
  expect before.all(name => name.is_on_open_land)
  colors = before.map(name => colors_through(tab, name))
  play_until(tab, 1700)
  expect read_names(tab) == before
  for year in 1660..=1700 by 10 {
    tab.type("Year", "{year}")
    expect before.map(name => colors_through(tab, name)) == colors
  }
}

test "the names are where they were when a year is slid back to" {
  set_time_limit(720s)
  tab = open_paused()
  play_until(tab, 1950)
  before = read_names(tab)
  colors = before.map(name => colors_through(tab, name))
  play_until(tab, 2000)
  tab.type("Year", "1950")
  expect before.map(name => colors_through(tab, name)) == colors
  expect read_names(tab) == before and before.all(name => name.is_on_page)
}

// The shapes that leave a country least room: a strip along the top or down the side, and a corner.
const cramped_borders: List<List<(F64, F64)>> = [
  [(5.0, 3.5), (95.0, 3.5)],
  [(4.0, 5.0), (4.0, 55.0)],
  [(2.0, 22.0), (22.0, 2.0)],
]

const some_names: List<Text> = [
  "Wu",
  "Ostmere",
  "Grand Duchy of Valdoria",
  "Donaudampfschiffsufer",
  "WWWWWWWWWWWWWWWWWWWWWWWW",
]

// A place for the pointer, in kilometers, that's 3 km or more inside the frame.
fn inland(edit rng: random.Rng) -> (F64, F64) {
  (3.0 + 94.0 * rng.float(), 3.0 + 54.0 * rng.float())
}

fn border_of(stroke: [(F64, F64)]) -> List<Point>? {
  points = stroke.map(((x, y)) => Vector { x: x * 1000.0, y: y * 1000.0 }.point())
  (Survey(points, 0) catch _ { return none }).border()
}

// The page refuses a stroke that leaves a country no land, so such a one is drawn again.
fn scribble(edit rng: random.Rng, corners: Int) -> List<(F64, F64)> {
  loop {
    stroke = List.filled_by(corners, _ => inland(edit rng))
    if border_of(stroke) is not none { return stroke }
  }
}

test "any name is whole, on its own side, and on open land if there's room, on any map in any year" {
  set_time_limit(240s)
  seed = each(0..8)
  var rng = random.new(u64(seed))
  stroke = cramped_borders.get(seed) else scribble(edit rng, seed - 1)
  names = List.filled_by(2, _ => some_names[rng.below(some_names.size)])
  tab = open_paused()
  tab.type("Left bank", names[0])
  tab.type("Right bank", names[1])
  visitor.draw_border(tab, stroke)
  play_until(tab, 1401 + rng.below(600))
  tab.click("Rock")
  for _ in 0..rng.below(4) { visitor.drag(tab, [inland(edit rng), inland(edit rng)]) }

  border = border_of(stroke) else panic("the page took the stroke")
  for i, name in read_names(tab) {
    expect is_whole(name, names[i])
    expect corners_of(name).all(corner => shapes.is_on_bank(corner, border, Bank.all[i]))

    // At the smallest size, even a W and the space after it take less than 1.2 km.
    expect name.is_on_open_land or name.most_room < names[i].size * 12 / 10 + 2
  }
}

fn corners_of(name: Reading) -> List<Point> {
  glyphs.Bounds { left, top, right, bottom } = name.bounds
  [(left, top), (right, top), (left, bottom), (right, bottom)].map(((x, y)) => {
    Point { x: x * 1000 / pixels_a_km, y: y * 1000 / pixels_a_km }
  })
}
