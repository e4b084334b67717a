// The river on the poster, where a country's name has no dry place.
import test_tabs { BrowserTab, wait }

import ../files/map_file
import ../geometry/banks { Bank }
import ../geometry/vector { Vector }
import ../poster/look { Look }
import ../poster/sheet
import ../river/survey { Survey }
import ../testing/maps { file_of, narrow, played }
import ../testing/print { Color, Print, pixels_a_km }
import ../testing/reader { read_names }
import ../testing/shapes { line_through }
import ../testing/visitor { open_paused }

with test_tabs

// The pixels of the print from bank to bank, at every 100 meters or so of the river that's shown.
fn sections_of(tab: BrowserTab) -> List<List<(Int, Int)>> {
  map = map_file.read(visitor.saved_map(tab).body)
  expect map.entries.all(entry => entry.rock_changes.is_empty())
  survey = played(Survey.along(map.line, map.soil), map.year)
  line = survey.river().points.map(Vector.at)
  var sections = List<List<(Int, Int)>>()
  for i in 2..line.size - 1 {
    step = line[i] - line[i - 1]
    for sixth in 0..6 {
      sections.push(List.filled_by(27, k => {
        place = line[i - 1] + step * (F64(sixth) / 6.0) + step.unit().left() * (F64(k - 13) * 32.0)
        pixel = place * (F64(pixels_a_km) / 1000.0)
        (pixel.x.to_int_clamped(0, print.width - 1), pixel.y.to_int_clamped(0, print.height - 1))
      }))
    }
  }

  sections
}

fn is_land(color: Color) -> Bool {
  Bank.all.any(bank => color.distance_to(Color.of(sheet.land_color(bank))) < 8.0)
}

// Holds the page and the saved poster against one with no names. Returns whether a name is on the
// river at all.
fn expect_unbroken(tab: BrowserTab) -> Bool {
  named = Print.saved_from(tab)
  sections = sections_of(tab)
  names = ["Left bank", "Right bank"].map(field => (field, tab.value(field)))
  visitor.hide_names(tab)
  bare = Print.saved_from(tab)
  for (field, name) in names { tab.type(field, name) }
  touched = sections.filter(
    section => section.any(((x, y)) => named.at(x, y).distance_to(bare.at(x, y)) > 16.0)
  )

  // On so fine a screen the page has the same pixels as the print.
  tab.resize(1440, 900, pixel_ratio: 4.0)
  wait(1s)
  for section in touched {
    expect section.all(((x, y)) => not is_land(named.at(x, y)))
    (x, y) = section.first_where(((x, y)) => named.at(x, y).distance_to(bare.at(x, y)) <= 16.0)
      else panic("the river is cut at {section[13].0}, {section[13].1}")
    expect reader.page_matches(tab, named, x, y)
  }

  tab.resize(1280, 800)
  wait(1s)
  not touched.is_empty()
}

test "in a narrow country the river shows from end to end, and the name across it can be read" {
  set_time_limit(240s)
  tab = open_paused()
  visitor.open_file(tab, narrow)
  expect expect_unbroken(tab)
  name = read_names(tab)[1]
  expect name.letters == "KINGDOMOFOSTMERE" and name.is_on_page
}

// The river soon wanders over all of the first, and no name fits in the second.
const inlet = [(2000, 28_000), (90_000, 28_000), (90_000, 31_000), (2000, 31_000)]
const slanting_inlet = [(2000, 57_500), (81_500, 6300), (80_000, 4000), (2000, 54_000)]

test "no name cuts the river, whatever its letters, its side and the way that the river runs" {
  set_time_limit(240s)
  (border, name) = each(
    (inlet, "█".repeat(24)),
    (inlet, "WWWWWWWWWWWWWWWW🟥🟥🟥🟥"),
    (slanting_inlet, "█".repeat(24)),
    (slanting_inlet, "W".repeat(24)),
  )
  survey = played(Survey(line_through(border), 1), 1600)
  look = Look { left_bank: name, right_bank: name }
  tab = open_paused()
  visitor.open_file(tab, file_of(survey, look: look))
  expect expect_unbroken(tab)
}
