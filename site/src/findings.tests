import test_tabs { css }

import ./labels
import ./poster/water
import ./sample
import ./survey { Survey }
import ./visitor { open_paused, shows, year }

with test_tabs

// The river that the page opens with, worked out apart from the page.
fn opening_river_in(wanted: Int) -> Survey {
  var survey = sample.survey(2)
  while survey.year < wanted { survey.pass_spring() }
  survey
}

test "each lake is counted, listed by its year and drawn with a label" {
  lakes = opening_river_in(1660).river().lakes
  tab = open_paused()
  expect lakes.size == 4 and tab.texts(css(".lakes h2")) == ["4 lakes"]
  expect tab.texts(css(".lakes li")) == lakes.map(lake => "{lake.year}")
  for i, label in labels.for_lakes(lakes) {
    expect shows(
      tab,
      (F64(label.middle.x - 1350) / 1000.0, F64(label.middle.y) / 1000.0),
      water.label_paper,
    )
    shore = lakes[i].points[lakes[i].points.size * 3 / 8]
    expect shows(tab, (F64(shore.x) / 1000.0, F64(shore.y) / 1000.0), water.lake_water)
  }
}

test "a lake's button goes to the very spring of its cutoff" {
  first = opening_river_in(1660).river().lakes[0].year
  tab = open_paused()
  tab.click("Go to the cutoff of {first}")
  expect year(tab) == first and tab.texts(css(".lakes h2")) == ["1 lake"]
  expect tab.count(css(".lakes .later")) == 3 and tab.count(css(".ripple")) == 1
  tab.type("Year", "{first - 1}")
  expect tab.texts(css(".lakes h2")) == ["0 lakes"] and tab.count(css(".ripple")) == 0
}
