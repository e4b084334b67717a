import test_tabs { css, open_tab, wait }

import ./testing/visitor { open_paused, year }

with test_tabs

test "the page opens on a river that's running, and Pause stops it" {
  tab = open_tab("/")
  tab.set_frame_rate(5)
  wait(1s)
  tab.click("Pause")
  paused_in = year(tab)
  expect 1670 < paused_in <= 1680
  wait(1s)
  expect year(tab) == paused_in
}

test "the README's example goes as it says" {
  set_time_limit(120s)
  tab = open_tab("/")
  tab.set_frame_rate(5)
  expect year(tab) == 1660
  tab.click("Fast")
  while year(tab) < 2000 { wait(1s) }
  expect visitor.figures(tab)[..2] == ["14 lakes", "273 km² in 4 scraps"]
  expect tab.texts(css(".stranded dt"))[0] == "Valdoria"
  poster = visitor.saved_poster(tab)
  expect poster.name == "meander-2000.png"
  expect (poster.body.be32(16), poster.body.be32(20)) == (some(3240), some(2460))
}

test "each pace has its own speed" {
  set_time_limit(120s)
  tab = open_paused()
  for (pace, years) in [("Slow", 5), ("Steady", 20), ("Fast", 60)] {
    tab.click(pace)
    if tab.is_visible("Play") { tab.click("Play") }
    wait(400ms)
    before = year(tab)
    wait(1s)
    expect year(tab) - before == years
  }
}

test "the slider goes back to any year, but not past the latest" {
  tab = open_paused()
  tab.type("Year", "1500")
  expect year(tab) == 1500
  tab.type("Year", "1900")
  expect year(tab) == 1660 and tab.value("Year") == "1660"
}

test "the survey stops in 2000, and can be played again from the treaty" {
  set_time_limit(120s)
  tab = open_paused()
  tab.click("Fast")
  tab.click("Play")
  wait(7s)
  expect year(tab) == 2000
  tab.click("Rock")
  expect tab.has_text(css("body"), "The survey is over.")
  tab.click("Replay")
  expect not tab.has_text(css("body"), "The survey is over.")
  expect year(tab) == 1400 and tab.is_visible("Pause")
}

test "the help lists the keys, and they don't act behind it" {
  tab = open_paused()
  tab.click("How it works")
  expect tab.has_text(css("dialog"), "Play or pause")
  tab.press("p")
  tab.click("Close")
  expect tab.is_visible("Play") and tab.count(css("dialog")) == 0
  tab.press("p")
  expect tab.is_visible("Pause")
}

test "the whole poster fits a phone and a short laptop screen" {
  tab = open_paused()
  (width, height) = each((360, 740), (1280, 600))
  tab.resize(width, height)
  sheet = tab.bounding_box(css(".sheet"))
  expect sheet.x + sheet.width <= F64(width) and sheet.y + sheet.height <= F64(height)
  expect sheet.width > 340.0 and not tab.overflows_horizontally(css("html"))
}

test "the buttons that keep a map leave Play in view on a laptop, and fit a phone" {
  set_time_limit(120s)
  tab = open_paused()
  (play, controls) = (tab.bounding_box("Play"), tab.bounding_box(css(".controls")))
  expect play.y >= controls.y and play.y + play.height <= controls.y + controls.height
  expect tab.bounding_boxes(css("main > footer button")).all(box => box.y + box.height <= 800.0)
  tab.resize(320, 640)
  buttons = tab.bounding_boxes(css("main > footer button"))
  expect buttons.size == 6 and buttons.all(box => box.x >= 0.0 and box.x + box.width <= 320.0)
}

test "once the slider is let go, the poster is just as it was when that year first came" {
  tab = open_paused()
  places = List.filled_by(40, i => (20.0 + F64(i) * 0.3, 41.0))
  before = places.map(place => visitor.color_at(tab, place))
  visitor.play_until(tab, 1700)
  width = tab.bounding_box("Year").width
  tab.point_at("Year", width / 2.0, 5.0)
  tab.pointer_down()
  tab.point_at("Year", width / 4.0, 5.0)
  tab.pointer_up()
  expect 1530 < year(tab) < 1570
  tab.type("Year", "1660")
  expect places.map(place => visitor.color_at(tab, place)) == before
}

test "pressing things at random breaks nothing" {
  set_time_limit(480s)
  tab = open_paused()
  tab.run_random_steps(40)
  expect 1400 <= year(tab) <= 2000
}
