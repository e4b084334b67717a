import test_tabs { css }

import ../geometry/banks { Bank }
import ../names/heartland
import ../river/sample
import ../testing/visitor { open_paused }

with test_tabs

test "names go on the poster as they're typed, and a blank one gets a stand-in" {
  tab = open_paused()
  tab.type("River", " Wend ")
  tab.type("Left bank", "Ünterland")
  tab.type("Right bank", "  ")
  expect tab.attribute(css("#poster"), "aria-label")
    == "The Wanderings of the Wend, as surveyed in 1660. "
      + "Made the border of Ünterland and Right Bank by the treaty of 1400"
  expect tab.texts(css(".stranded dt")) == ["Ünterland", "Right Bank"]
}

test "typing a name doesn't set off the shortcuts" {
  tab = open_paused()
  tab.press_in("River", "s")
  expect visitor.year(tab) == 1660 and tab.is_disabled("Undo")
}

test "the key fills in each era's color once it has begun" {
  tab = open_paused()
  tab.type("Year", "1470")
  swatches = List.filled_by(3, i => (1.8 + 4.0 * F64(i), 65.0))
  expect visitor.shows(tab, swatches[0], "#8a6fae") and visitor.shows(tab, swatches[1], "#d98fb0")
  expect visitor.shows(tab, swatches[2], "#f6eeda")
}

test "a country's name is written on its own bank" {
  tab = open_paused()
  border = sample.survey(2).border()
  lines = Bank.all.map(bank => {
    middle = heartland.of(border, bank)?.middle else panic("each country has land")
    (F64(middle.x) / 1000.0, F64(middle.y) / 1000.0)
  })

  before = lines.map(line => visitor.colors_along(tab, line, 3))
  tab.type("Left bank", "Wu")
  expect visitor.colors_along(tab, lines[0], 3) != before[0]
  expect visitor.colors_along(tab, lines[1], 3) == before[1]
}

test "a wide name is shortened in the panel, and leaves the stranded figures in view" {
  tab = open_paused()
  tab.resize(1440, 900)
  tab.type("Left bank", "W".repeat(24))
  expect tab.texts(css(".stranded dd")) == ["298 km² in 7 scraps", "236 km² in 6 scraps"]
  expect not tab.overflows_horizontally(css(".controls, .stranded dd"))
  panel = tab.bounding_box(css(".controls"))
  for figure in tab.bounding_boxes(css(".stranded dd")) {
    expect figure.x + figure.width <= panel.x + panel.width and figure.height < 30.0
  }
}

test "no name, however wide, makes anything that shows it scroll sideways" {
  set_time_limit(120s)
  (width, height) = each((1440, 900), (360, 740))
  tab = open_paused()
  tab.resize(width, height)
  name = each("W", "⸻").repeat(24)
  for field in ["River", "Left bank", "Right bank"] { tab.type(field, name) }
  expect not tab.overflows_horizontally(css("html, .controls, .controls section, .stranded dd"))
  _ = visitor.keep_map(tab)
  tab.click("My maps")
  expect not tab.overflows_horizontally(css("dialog"))
  tab.click("Remove {name}, 1660")
  expect not tab.overflows_horizontally(css("dialog"))
}
