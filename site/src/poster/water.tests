// The river, the lakes and their labels, as they're seen on the page and on the saved poster.
import test_tabs { BrowserTab, TestColor, css }

import ../river/sample
import ../testing/glyphs { Bounds }
import ../testing/maps { opening_map_in }
import ../testing/print { Color, Print, pixels_a_km }
import ../testing/sight
import ../testing/visitor { open_paused, shows, year }

with test_tabs

test "each lake is drawn, with a label" {
  river = opening_map_in(1660).river()
  lakes = river.lakes
  tab = open_paused()
  expect river.labels.size == 4
  for i, label in river.labels {
    expect shows(
      tab,
      (F64(label.middle.x - 1350) / 1000.0, F64(label.middle.y) / 1000.0),
      label_paper,
    )
    shore = lakes[i].points[lakes[i].points.size * 3 / 8]
    expect shows(tab, (F64(shore.x) / 1000.0, F64(shore.y) / 1000.0), lake_water)
  }
}

test "a lake's label has writing on it, which doesn't change as the years go by" {
  middle = opening_map_in(1660).river().labels[0].middle
  places =
    List.filled_by(20, i => (F64(middle.x - 1000 + i * 100) / 1000.0, F64(middle.y) / 1000.0))
  tab = open_paused()
  writing = places.map(place => visitor.color_at(tab, place))
  expect writing.count(color => color.r < 160) >= 3
  tab.type("Year", "1647")
  expect places.map(place => visitor.color_at(tab, place)) == writing
}

test "each lake's label gives the year in which that lake first appeared" {
  set_time_limit(180s)
  var survey = sample.survey(2), years = List<Text>()
  while not survey.is_finished() {
    survey.pass_spring()
    while years.size < survey.river().lakes.size { years.push("{survey.year}") }
  }

  // The subtitle is in italics, as the labels are.
  tab = open_paused()
  plain = Print.saved_from(tab)
  tab.type("Left bank", "0 1 2 3 4 5 6 7 8 9")
  visitor.play_until(tab, 2000)
  poster = Print.saved_from(tab)
  figures = glyphs.specimens(poster, plain, glyphs.subtitle_line, "0123456789")
  written = survey.river().labels.map(label => {
    (x, y) = (label.middle.x * pixels_a_km / 1000, label.middle.y * pixels_a_km / 1000)
    inside = Bounds { left: x - 40, top: y - 15, right: x + 40, bottom: y + 15 }
    glyphs.read_line(glyphs.dark_glyphs(poster, inside), figures)
  })

  expect written == years and years.size == 14
}

fn in_km(point: Point) -> (F64, F64) { (F64(point.x) / 1000.0, F64(point.y) / 1000.0) }

test "the finished river shows from end to end, on the page and on the saved poster" {
  set_time_limit(180s)
  tab = open_paused()
  visitor.play_until(tab, 2000)
  poster = Print.saved_from(tab)

  // This leaves out the arrows at its two ends. Only a leader, which is darker, may cross it.
  river = opening_map_in(2000).river()
  for point in river.points[8..river.points.size - 8] {
    seen = poster.at(point.x * pixels_a_km / 1000, point.y * pixels_a_km / 1000)
    expect seen.r <= Color.of(sheet.river_water).r and seen.b > 90.0
  }

  // The label of 1653 began here.
  began = Point { x: 88_436, y: 21_346 }
  beneath = river.points.filter(point => sight.is_under(began, point))
  expect beneath.size >= 2 and beneath.all(point => shows(tab, in_km(point), sheet.river_water))
  for label in river.labels {
    margin = Point { x: label.middle.x - 1350, y: label.middle.y }
    seen = poster.at(margin.x * pixels_a_km / 1000, margin.y * pixels_a_km / 1000)
    expect seen == Color.of(label_paper) and shows(tab, in_km(margin), label_paper)
  }
}

// What the page shows across the middle of each label.
fn colors_of(tab: BrowserTab, placed: [Label]) -> List<TestColor> {
  placed.flat_map(label => {
    List.filled_by(7, i => {
      visitor.color_at(tab, in_km(Point { x: label.middle.x - 1350 + i * 450, y: label.middle.y }))
    })
  })
}

test "labels are where they were after sliding back, and after rock is painted and undone" {
  set_time_limit(180s)
  survey = opening_map_in(2000)
  placed = survey.river_in(1950).labels + survey.river().labels
  tab = open_paused()
  visitor.play_until(tab, 1950)
  first_played = colors_of(tab, placed)
  visitor.play_until(tab, 2000)
  expect colors_of(tab, placed) != first_played
  tab.type("Year", "1950")
  expect colors_of(tab, placed) == first_played
  tab.click("Rock")
  visitor.drag(tab, [(5.0, 55.0)])
  expect colors_of(tab, placed) == first_played
  tab.click("Undo")
  expect year(tab) == 1950 and colors_of(tab, placed) == first_played
}

test "a small loop's lake can be seen as well as its label" {
  tab = open_paused()
  curl = [(3.0, 30.0), (11.4, 30.0), (11.4, 28.6), (10.0, 28.6), (10.0, 34.0), (90.0, 34.0)]
  visitor.draw_border(tab, curl)
  expect tab.texts(css(".lakes h2")) == ["1 lake"]
  nearby = List.filled_by(100, i => (9.8 + F64(i % 10) * 0.2, 28.3 + F64(i / 10) * 0.2))
  expect nearby.count(place => shows(tab, place, lake_water)) >= 10
}
