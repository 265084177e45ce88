import test_tabs { BrowserTab, becomes_true, css, wait }
import ../support/playing { land_on_oak, open_practice, prompt, wait_for_cue, wait_for_result }

with test_tabs

fn steps(tab: BrowserTab, mark: Str) -> List<Text> { tab.texts(css(".line .{mark} .words")) }

test "a new line is listed as it's flown" {
  set_time_limit(120s)
  tab = open_practice()
  expect tab.texts(css(".line h2")) == ["Your new line"] and tab.count(css(".line li")) == 0
  tab.click("Leap")
  wait(5s)
  expect steps(tab, "made") == ["left of the birch"]
  wait_for_result(tab)
  expect steps(tab, "made") == ["left of the birch", "under the beech bough"]
  expect steps(tab, "missed") == ["no landing"]
  expect not tab.is_visible("Match this line")
}

test "a line can be matched in practice, and a miss is marked as soon as it happens" {
  set_time_limit(120s)
  tab = open_practice()
  land_on_oak(tab)
  tab.click("Match this line")
  expect steps(tab, "ahead") == ["left of the birch", "under the beech bough", "onto the oak"]
  land_on_oak(tab)
  expect prompt(tab) == ["Matched!", "Every pass, and the landing."]
  expect steps(tab, "made").size == 3

  tab.click("Match this line")
  tab.key_down("right")
  wait(300ms)
  tab.key_up("right")
  tab.click("Leap")
  wait(5s)
  expect steps(tab, "missed") == ["left of the birch"] and steps(tab, "ahead").size == 2
  wait_for_result(tab)
  expect prompt(tab) == ["Missed!", "Went right of the birch, and not left of the birch."]
}

test "the space bar on Match this line doesn't throw the line away" {
  set_time_limit(120s)
  tab = open_practice()
  land_on_oak(tab)
  tab.press_in("Match this line", "space")
  expect steps(tab, "ahead") == ["left of the birch", "under the beech bough", "onto the oak"]
  expect tab.is_visible("Leap")
}

test "a trunk that isn't the line's landing is warned of, and not offered" {
  set_time_limit(120s)
  tab = open_practice()
  tab.key_down("right")
  wait(200ms)
  tab.key_up("right")
  tab.click("Leap")
  wait_for_cue(tab, "birch")
  tab.key_down("up")
  wait_for_result(tab)
  tab.key_up("up")
  expect prompt(tab) == ["Landed!", "Straight onto the birch."]

  tab.click("Match this line")
  wait(1s)
  tab.click("Leap")
  wait(6s)
  expect becomes_true(5s, () => tab.count(css(".cue")) == 1)
  expect tab.texts(css(".cue")) == ["Mind the oak!"]
}
