import test_tabs { css, open_tab, wait }

with test_tabs

test "the springs go by" {
  tab = open_tab("/")
  tab.set_frame_rate(10)
  wait(1s)
  expect tab.attribute(css("canvas"), "aria-label") != "The river in 1400"
}
