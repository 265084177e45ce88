import test_tabs { BrowserTab, css }
import ../support/playing { land_on_oak, open_practice }

with test_tabs

fn read_all(tab: BrowserTab, selector: Str, names: [Str]) -> List<Text> {
  names.map(name => tab.attribute(css(selector), name) else "")
}

test "the map shows the trees, the path that was flown, and the openings to match" {
  set_time_limit(120s)
  tab = open_practice()
  expect tab.count(css(".map .trunk")) == 11
  land_on_oak(tab)

  // The oak's bark is at 58.85, and paws reach 1.1 meters.
  track = tab.attribute(css(".track"), "points") else ""
  expect track.starts_with("0.00,0.00 ") and track.contains(" 0.00,57.")

  tab.click("Match this line")
  expect tab.attribute(css(".guide"), "points") == track
  expect read_all(tab, ".curtain:nth-of-type(1)", ["x1", "x2", "y1"]) == ["2.8", "-2.2", "23"]
  expect read_all(tab, ".curtain:nth-of-type(2)", ["x1", "x2", "y1"]) == ["-3.8", "3.2", "41"]
  expect read_all(tab, ".target", ["cx", "cy"]) == ["0", "60"]
}
