import test_tabs { css, open_tab, wait }

import ./visitor { open_paused, year }

with test_tabs

test "the page opens on a river that's running, and Pause stops it" {
  tab = open_tab("/")
  tab.set_frame_rate(5)
  wait(1s)
  tab.click("Pause")
  paused_in = year(tab)
  expect 1670 < paused_in <= 1680
  wait(1s)
  expect year(tab) == paused_in
}

test "each pace has its own speed" {
  tab = open_paused()
  for (pace, years) in [("Slow", 5), ("Steady", 20), ("Fast", 60)] {
    tab.click(pace)
    if tab.is_visible("Play") { tab.click("Play") }
    wait(400ms)
    before = year(tab)
    wait(1s)
    expect year(tab) - before == years
  }
}

test "the slider goes back to any year, but not past the latest" {
  tab = open_paused()
  tab.type("Year", "1500")
  expect year(tab) == 1500
  tab.type("Year", "1900")
  expect year(tab) == 1660 and tab.value("Year") == "1660"
}

test "the survey stops in 2000, and can be played again from the treaty" {
  tab = open_paused()
  tab.click("Fast")
  tab.click("Play")
  wait(7s)
  expect year(tab) == 2000
  tab.click("Replay")
  expect year(tab) == 1400 and tab.is_visible("Pause")
}
