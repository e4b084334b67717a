// What the page tests share: the things that a visitor does and sees.
import test_tabs { BrowserTab, css, open_blank_tab }

// The page doesn't start by itself for someone who has asked for less motion.
pub fn open_paused() -> BrowserTab {
  tab = open_blank_tab()
  tab.set_reduced_motion(true)
  tab.visit("/")
  tab.set_frame_rate(5)
  tab
}

pub fn year(tab: BrowserTab) -> Int {
  tab.texts(css(".year b"))[0].to_int() else panic("the year is a number")
}
