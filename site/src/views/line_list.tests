import test_tabs { BrowserTab, css, wait }
import ../playing { land_on_oak, open_practice, prompt, wait_for_result }

with test_tabs

fn steps(tab: BrowserTab, mark: Str) -> List<Text> { tab.texts(css(".line .{mark} .words")) }

test "a new line is listed as it's flown" {
  set_time_limit(120s)
  tab = open_practice()
  expect tab.texts(css(".line h2")) == ["Your new line"] and tab.count(css(".line li")) == 0
  tab.click("Leap")
  wait(5s)
  expect steps(tab, "made") == ["left of the birch"]
  wait_for_result(tab)
  expect steps(tab, "made") == ["left of the birch", "under the beech bough"]
  expect steps(tab, "missed") == ["no landing"]
  expect not tab.is_visible("Match this line")
}

test "a line can be matched in practice, and a miss is marked as soon as it happens" {
  set_time_limit(120s)
  tab = open_practice()
  land_on_oak(tab)
  tab.click("Match this line")
  expect steps(tab, "ahead") == ["left of the birch", "under the beech bough", "onto the oak"]
  land_on_oak(tab)
  expect prompt(tab) == ["Matched!", "Every pass, and the landing."]
  expect steps(tab, "made").size == 3

  tab.click("Match this line")
  tab.key_down("right")
  wait(300ms)
  tab.key_up("right")
  tab.click("Leap")
  wait(5s)
  expect steps(tab, "missed") == ["left of the birch"] and steps(tab, "ahead").size == 2
  wait_for_result(tab)
  expect prompt(tab) == ["Missed!", "Went right of the birch, and not left of the birch."]
}
