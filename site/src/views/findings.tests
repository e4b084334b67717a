import test_tabs { BrowserTab, TestColor, css }

import ../geometry/banks { Bank }
import ../geometry/point { Point }
import ../labels/labels { Label }
import ../poster/sheet
import ../poster/water
import ../river/era { eras }
import ../river/sample
import ../river/stranded
import ../testing/glyphs { Bounds }
import ../testing/maps { opening_map_in }
import ../testing/print { Color, Print, pixels_a_km }
import ../testing/sight
import ../testing/visitor { open_paused, shows, year }

with test_tabs

test "each lake is counted, listed by its year and drawn with a label" {
  river = opening_map_in(1660).river()
  lakes = river.lakes
  tab = open_paused()
  expect lakes.size == 4 and tab.texts(css(".lakes h2")) == ["4 lakes"]
  expect tab.texts(css(".lakes li")) == lakes.map(lake => "{lake.year}")
  for i, label in river.labels {
    expect shows(
      tab,
      (F64(label.middle.x - 1350) / 1000.0, F64(label.middle.y) / 1000.0),
      water.label_paper,
    )
    shore = lakes[i].points[lakes[i].points.size * 3 / 8]
    expect shows(tab, (F64(shore.x) / 1000.0, F64(shore.y) / 1000.0), water.lake_water)
  }
}

test "a lake's button goes to the very spring of its cutoff" {
  first = opening_map_in(1660).river().lakes[0].year
  tab = open_paused()
  tab.click("Go to the cutoff of {first}")
  expect year(tab) == first and tab.texts(css(".lakes h2")) == ["1 lake"]
  expect tab.count(css(".lakes .later")) == 3 and tab.count(css(".ripple")) == 1
  tab.type("Year", "{first - 1}")
  expect tab.texts(css(".lakes h2")) == ["0 lakes"] and tab.count(css(".ripple")) == 0
}

test "each country's stranded land is given by its own name, for the year that's shown" {
  survey = opening_map_in(1600)
  scraps = stranded.scraps(survey.border(), survey.river().points)
  tab = open_paused()
  tab.type("Year", "1600")
  expect tab.texts(css(".stranded dt")) == ["Valdoria", "Ostmere"]
  expect tab.texts(css(".stranded dd"))
    == Bank.all.map(owner => stranded.tally(scraps, owner).summary())
  tab.type("Year", "1400")
  expect tab.texts(css(".stranded dd")) == ["none", "none"]
}

// Which country's ink crosses a short line to the east of a place, if either does.
fn hatching_at(tab: BrowserTab, x: F64, y: F64) -> Bank? {
  seen = List.filled_by(7, i => visitor.color_at(tab, (x + F64(i) * 0.1, y)))
  darkest = try seen.min_by(color => color.r + color.g + color.b)
  if darkest.b > 150 { return none }
  if darkest.r > darkest.g { :left } else { :right }
}

test "land between the border and the river is hatched for its owner, and other land isn't" {
  survey = opening_map_in(1660)
  tab = open_paused()
  tab.click("Old channels")

  // On a line down the map, look halfway between the two, wherever each crosses it just once.
  var owners = Set<Bank>()
  for x in 5000..95_000 by 2000 {
    border_y = only_crossing(survey.border(), x) else continue
    river_y = only_crossing(survey.river().points, x) else continue
    if (river_y - border_y).abs() < 4.0 { continue }
    owner = if river_y < border_y { Bank.left } else { Bank.right }
    expect hatching_at(tab, F64(x) / 1000.0, (river_y + border_y) / 2.0) == owner
    owners.add(owner)
  }

  expect owners.size == 2
  expect hatching_at(tab, 15.0, 2.0) is none and hatching_at(tab, 15.0, 58.0) is none
}

// How many kilometers down a line is at x, unless it's steep or doubles back there.
fn only_crossing(line: [Point], x: Int) -> F64? {
  near = line.filter(point => (point.x - x).abs() < 1200).map(point => point.y)
  (top, bottom) = (try near.min(), try near.max())
  if bottom - top < 3000 { F64(top + bottom) / 2000.0 } else { none }
}

test "an era's channel stays on the map in its own color, until old channels are hidden" {
  tab = open_paused()
  tab.type("Year", "1540")
  survey = opening_map_in(1540)
  tab.click("Stranded land")

  // The 1500 channel's furthest point from the river of 1540 has nothing on top of it.
  point = survey.river_in(1500).points.max_by(past => {
    (survey.river().points + survey.border()).map(other => other.squared_distance(past)).min()
      else 0
  }) else panic("a river has points")

  place = (F64(point.x) / 1000.0, F64(point.y) / 1000.0)
  expect shows(tab, place, eras[2].color)
  tab.click("Old channels")
  expect not shows(tab, place, eras[2].color)
  tab.click("Old channels")
  tab.type("Year", "1450")
  expect not shows(tab, place, eras[2].color)
}

test "a lake's label has writing on it, which doesn't change as the years go by" {
  middle = opening_map_in(1660).river().labels[0].middle
  places =
    List.filled_by(20, i => (F64(middle.x - 1000 + i * 100) / 1000.0, F64(middle.y) / 1000.0))
  tab = open_paused()
  writing = places.map(place => visitor.color_at(tab, place))
  expect writing.count(color => color.r < 160) >= 3
  tab.type("Year", "1647")
  expect places.map(place => visitor.color_at(tab, place)) == writing
}

test "each lake's label gives the year in which that lake first appeared" {
  set_time_limit(180s)
  var survey = sample.survey(2), years = List<Text>()
  while not survey.is_finished() {
    survey.pass_spring()
    while years.size < survey.river().lakes.size { years.push("{survey.year}") }
  }

  // The subtitle is in italics, as the labels are.
  tab = open_paused()
  plain = Print.saved_from(tab)
  tab.type("Left bank", "0 1 2 3 4 5 6 7 8 9")
  visitor.play_until(tab, 2000)
  poster = Print.saved_from(tab)
  figures = glyphs.specimens(poster, plain, glyphs.subtitle_line, "0123456789")
  written = survey.river().labels.map(label => {
    (x, y) = (label.middle.x * pixels_a_km / 1000, label.middle.y * pixels_a_km / 1000)
    inside = Bounds { left: x - 40, top: y - 15, right: x + 40, bottom: y + 15 }
    glyphs.read_line(glyphs.dark_glyphs(poster, inside), figures)
  })

  expect written == years and years.size == 14
}

fn in_km(point: Point) -> (F64, F64) { (F64(point.x) / 1000.0, F64(point.y) / 1000.0) }

test "the finished river shows from end to end, on the page and on the saved poster" {
  set_time_limit(180s)
  tab = open_paused()
  visitor.play_until(tab, 2000)
  poster = Print.saved_from(tab)

  // This leaves out the arrows at its two ends. Only a leader, which is darker, may cross it.
  river = opening_map_in(2000).river()
  for point in river.points[8..river.points.size - 8] {
    seen = poster.at(point.x * pixels_a_km / 1000, point.y * pixels_a_km / 1000)
    expect seen.r <= Color.of(sheet.river_water).r and seen.b > 90.0
  }

  // The label of 1653 began here.
  began = Point { x: 88_436, y: 21_346 }
  beneath = river.points.filter(point => sight.is_under(began, point))
  expect beneath.size >= 2 and beneath.all(point => shows(tab, in_km(point), sheet.river_water))
  for label in river.labels {
    margin = Point { x: label.middle.x - 1350, y: label.middle.y }
    seen = poster.at(margin.x * pixels_a_km / 1000, margin.y * pixels_a_km / 1000)
    expect seen == Color.of(water.label_paper) and shows(tab, in_km(margin), water.label_paper)
  }
}

// What the page shows across the middle of each label.
fn colors_of(tab: BrowserTab, placed: [Label]) -> List<TestColor> {
  placed.flat_map(label => {
    List.filled_by(7, i => {
      visitor.color_at(tab, in_km(Point { x: label.middle.x - 1350 + i * 450, y: label.middle.y }))
    })
  })
}

test "labels are where they were after sliding back, and after rock is painted and undone" {
  set_time_limit(180s)
  survey = opening_map_in(2000)
  placed = survey.river_in(1950).labels + survey.river().labels
  tab = open_paused()
  visitor.play_until(tab, 1950)
  first_played = colors_of(tab, placed)
  visitor.play_until(tab, 2000)
  expect colors_of(tab, placed) != first_played
  tab.type("Year", "1950")
  expect colors_of(tab, placed) == first_played
  tab.click("Rock")
  visitor.drag(tab, [(5.0, 55.0)])
  expect colors_of(tab, placed) == first_played
  tab.click("Undo")
  expect year(tab) == 1950 and colors_of(tab, placed) == first_played
}

test "the border stays dashed where it was drawn, with pale ground where the river has passed" {
  set_time_limit(120s)
  tab = open_paused()
  visitor.draw_border(tab, visitor.eastward)
  visitor.play_until(tab, 1560)
  tab.click("Stranded land")
  expect visitor.colors_along(tab, (40.0, 15.0), 8).count(color => color.r + color.b < 160) > 15

  // This is the color of the era of 1500, mixed with the paper's.
  expect List
    .filled_by(100, i => (20.0 + F64(i) * 0.6, 16.5))
    .any(place => shows(tab, place, "#dbad98"))
}

test "the poster's key gives each country its own figure" {
  var survey = opening_map_in(1400)
  var has_scraps = [false, false]
  while has_scraps[0] == has_scraps[1] {
    survey.pass_spring()
    scraps = stranded.scraps(survey.border(), survey.river().points)
    for i, owner in Bank.all { has_scraps[i] = scraps.any(scrap => scrap.owner == owner) }
  }

  tab = open_paused()
  tab.type("Year", "{survey.year}")

  // Only a figure runs this far along its line, since "none" is short.
  for i, y in [66.7, 69.8] {
    expect visitor.colors_along(tab, (85.0, y), 3).any(color => color.r < 180) == has_scraps[i]
  }
}

test "a small loop's lake can be seen as well as its label" {
  tab = open_paused()
  curl = [(3.0, 30.0), (11.4, 30.0), (11.4, 28.6), (10.0, 28.6), (10.0, 34.0), (90.0, 34.0)]
  visitor.draw_border(tab, curl)
  expect tab.texts(css(".lakes h2")) == ["1 lake"]
  nearby = List.filled_by(100, i => (9.8 + F64(i % 10) * 0.2, 28.3 + F64(i / 10) * 0.2))
  expect nearby.count(place => shows(tab, place, water.lake_water)) >= 10
}
