// Steps for the page tests, which play as a person would: by watching the page and pressing keys.
import test_tabs { BrowserTab, becomes_true, css, open_blank_tab, wait }

// A small window and few frames keep the tests quick.
pub fn open_game(has_touch: Bool = false) -> BrowserTab {
  tab = open_blank_tab()
  if has_touch { tab.add_touch_screen() }
  tab.resize(480, 640)
  tab.visit("/")
  tab.set_frame_rate(10)
  tab
}

pub fn open_practice(has_touch: Bool = false) -> BrowserTab {
  tab = open_game(has_touch: has_touch)
  tab.click("Practice")
  tab
}

pub fn prompt(tab: BrowserTab) -> List<Text> { tab.texts(css(".prompt h2, .prompt p")) }

pub fn wait_for_cue(tab: BrowserTab, tree: Str) {
  expect becomes_true(15s, () => tab.texts(css(".cue")) == ["Flare to land on the {tree}!"])
}

pub fn wait_for_result(tab: BrowserTab) {
  expect becomes_true(20s, () => tab.count(css(".prompt")) == 1)
}

// Leaps straight ahead, and flares when the page says to.
pub fn land_on_oak(tab: BrowserTab) {
  tab.click("Leap")
  wait(6s)
  wait_for_cue(tab, "oak")
  tab.key_down("up")
  wait_for_result(tab)
  tab.key_up("up")
}
