// What the page tests share: the things that a visitor does and sees.
import test_tabs { BrowserTab, TestColor, TestFile, css, open_blank_tab, wait }

import ../poster/outcrop { stone_gray }

// A stroke across the north of the map.
pub const eastward = [(20.0, 15.0), (80.0, 15.0)]

// The page doesn't start by itself for someone who has asked for less motion.
pub fn open_paused(browser: Str = "tab") -> BrowserTab {
  tab = open_blank_tab(browser: browser)
  tab.set_reduced_motion(true)
  tab.visit("/")
  tab.set_frame_rate(5)
  tab
}

pub fn year(tab: BrowserTab) -> Int {
  tab.texts(css(".year b"))[0].to_int() else panic("the year is a number")
}

// Where a place on the map is in the sheet, given its kilometers from the map's top left corner.
fn pixel_of(tab: BrowserTab, place: (F64, F64)) -> (F64, F64) {
  (x, y) = place
  scale = tab.bounding_box(css(".sheet")).width / 1080.0
  ((40.0 + x * 10.0) * scale, (96.0 + y * 10.0) * scale)
}

pub fn point_at(tab: BrowserTab, place: (F64, F64)) {
  (x, y) = pixel_of(tab, place)
  tab.point_at(css(".sheet"), x, y)
}

pub fn finger_down(tab: BrowserTab, place: (F64, F64), finger: Int) {
  (x, y) = pixel_of(tab, place)
  tab.finger_down(css(".sheet"), x, y, finger: finger)
}

pub fn finger_move(tab: BrowserTab, place: (F64, F64), finger: Int) {
  (x, y) = pixel_of(tab, place)
  tab.finger_move(css(".sheet"), x, y, finger: finger)
}

pub fn press_and_move(tab: BrowserTab, places: [(F64, F64)]) {
  point_at(tab, places[0])
  tab.pointer_down()
  for place in places[1..] { point_at(tab, place) }
}

pub fn drag(tab: BrowserTab, places: [(F64, F64)]) {
  press_and_move(tab, places)
  tab.pointer_up()
}

// Draws a border, and stops the clock in the year of the treaty.
pub fn draw_border(tab: BrowserTab, places: [(F64, F64)]) {
  drag(tab, places)
  tab.click("Pause")
}

pub fn play_until(tab: BrowserTab, wanted: Int) {
  tab.click("Fast")
  tab.click("Play")
  while year(tab) < wanted { wait(1s) }
  tab.type("Year", "{wanted}")
}

// A blank name would get a stand-in, so this is a direction mark, which has no ink.
pub fn hide_names(tab: BrowserTab) {
  for field in ["Left bank", "Right bank"] { tab.type(field, "\u{200e}") }
}

pub fn saved_poster(tab: BrowserTab) -> TestFile { download(tab, "Save poster") }

pub fn saved_map(tab: BrowserTab) -> TestFile { download(tab, "Save map") }

fn download(tab: BrowserTab, button: Str) -> TestFile {
  before = tab.downloads().size
  tab.click(button)

  // The browser encodes a picture in real time, which the test's clock can't hurry.
  while tab.downloads().size == before { wait(200ms) }
  tab.downloads()[before]
}

pub fn choose_file(tab: BrowserTab, contents: [u8]) {
  tab.add_file("chosen.map", "", contents)
  tab.type(css("input[type=file]"), "chosen.map")
}

pub fn open_file(tab: BrowserTab, contents: [u8]) {
  choose_file(tab, contents)
  wait(2s)
}

// The panel's count of the lakes, and each country's stranded land.
pub fn figures(tab: BrowserTab) -> List<Text> {
  tab.texts(css(".lakes h2")) + tab.texts(css(".stranded dd"))
}

// The three names, and whether Old channels and Stranded land are ticked.
pub fn dress(tab: BrowserTab) -> (List<Text>, Bool, Bool) {
  names = ["River", "Left bank", "Right bank"].map(field => tab.value(field))
  (names, tab.is_checked("Old channels"), tab.is_checked("Stranded land"))
}

// What the toasts say, without the buttons that dismiss them.
pub fn messages(tab: BrowserTab) -> Text { tab.texts(css(".toast")).join(" ").replace(" ×", "") }

// Presses Keep, and then dismisses and returns its answer. A warning is about the remembered map.
pub fn keep_map(tab: BrowserTab) -> Text {
  answer = ".toast:not([data-kind=warning])"
  tab.click("Keep")
  while tab.count(css(answer)) == 0 { wait(100ms) }
  said = tab.texts(css(answer))[0].replace(" ×", "")
  tab.click(css("{answer} button"))
  said
}

// The river's name and the year of each map in My maps.
pub fn listed(tab: BrowserTab) -> List<Text> {
  tab.click("My maps")
  titles = tab.texts(css(".gallery li p"))
  tab.click("Close")
  titles
}

pub fn color_at(tab: BrowserTab, place: (F64, F64)) -> TestColor {
  (x, y) = pixel_of(tab, place)
  tab.color_at(css("#poster"), x, y)
}

// Whether the poster has this color at a place, near enough.
pub fn shows(tab: BrowserTab, place: (F64, F64), color: Str) -> Bool {
  seen = color_at(tab, place)
  [(seen.r, 1), (seen.g, 3), (seen.b, 5)].all(((level, at)) => {
    (level - (color[at..at + 2].parse_digits(16) else panic("a color is #rrggbb"))).abs() <= 6
  })
}

// Rock is speckled with cracks, so this looks at a few places close together.
pub fn shows_rock(tab: BrowserTab, place: (F64, F64)) -> Bool {
  [0.0, 0.25, 0.5].any(offset => shows(tab, (place.0 + offset, place.1 + 0.25), stone_gray))
}

// The colors along a line that runs east from a place, at every 100 meters for so many kilometers.
pub fn colors_along(tab: BrowserTab, from: (F64, F64), length: Int) -> List<TestColor> {
  List.filled_by(length * 10, i => color_at(tab, (from.0 + F64(i) / 10.0, from.1)))
}
