import test_tabs { css }

import ../geometry/banks { Bank }
import ../river/stranded
import ../testing/maps { opening_map_in }
import ../testing/visitor { open_paused, year }

with test_tabs

test "each lake is counted, and listed by its year" {
  lakes = opening_map_in(1660).river().lakes
  tab = open_paused()
  expect lakes.size == 4 and tab.texts(css(".lakes h2")) == ["4 lakes"]
  expect tab.texts(css(".lakes li")) == lakes.map(lake => "{lake.year}")
}

test "a lake's button goes to the very spring of its cutoff" {
  first = opening_map_in(1660).river().lakes[0].year
  tab = open_paused()
  tab.click("Go to the cutoff of {first}")
  expect year(tab) == first and tab.texts(css(".lakes h2")) == ["1 lake"]
  expect tab.count(css(".lakes .later")) == 3 and tab.count(css(".ripple")) == 1
  tab.type("Year", "{first - 1}")
  expect tab.texts(css(".lakes h2")) == ["0 lakes"] and tab.count(css(".ripple")) == 0
}

test "each country's stranded land is given by its own name, for the year that's shown" {
  survey = opening_map_in(1600)
  scraps = stranded.scraps(survey.border(), survey.river().points)
  tab = open_paused()
  tab.type("Year", "1600")
  expect tab.texts(css(".stranded dt")) == ["Valdoria", "Ostmere"]
  expect tab.texts(css(".stranded dd"))
    == Bank.all.map(owner => stranded.tally(scraps, owner).summary())
  tab.type("Year", "1400")
  expect tab.texts(css(".stranded dd")) == ["none", "none"]
}
