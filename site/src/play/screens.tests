import test_tabs { css, wait }
import ../support/playing {
  flyer, gauges, open_game, open_practice, prompt, wait_for_cue, wait_for_result,
}
import ../support/reading { sent_button }
import ../support/sample_lines { pips_line }

with test_tabs

test "a pause stops the flight, and lets go of the keys" {
  set_time_limit(120s)
  tab = open_practice()
  tab.click("Leap")
  wait(3s)
  tab.key_down("left")
  tab.press("escape")
  before = gauges(tab)
  wait(2s)
  expect gauges(tab) == before
  tab.click("Carry on")
  wait_for_cue(tab, "oak")
}

test "leaving the window in midair pauses the flight, and lets go of the keys" {
  set_time_limit(120s)
  tab = open_practice()
  tab.click("Leap")
  wait(2s)
  tab.key_down("right")
  tab.hide()
  wait(5s)
  tab.show()
  tab.click("Carry on")
  wait_for_cue(tab, "oak")
}

test "leaving the window on the perch stops the aim turning, and doesn't pause" {
  tab = open_practice()
  ahead = flyer(tab)
  tab.key_down("right")
  wait(200ms)
  tab.hide()
  tab.show()
  aimed = flyer(tab)
  wait(1s)
  expect flyer(tab) == aimed and aimed != ahead and tab.count(css("dialog")) == 0
}

test "leaving the window doesn't pause a replay" {
  set_time_limit(120s)
  tab = open_game()
  reading.open_link(tab, pips_line().write())
  tab.click(sent_button("Watch"))
  wait(3s)
  tab.hide()
  tab.show()
  expect tab.count(css("dialog")) == 0
  wait_for_result(tab)
  expect prompt(tab)[0] == "That was Pip’s line"
}

test "giving up in midair leaves nothing of the contest behind" {
  tab = open_game()
  tab.click("Start the contest")
  tab.press("space")
  wait(1s)
  tab.click("Pause")
  tab.click("Give up the contest")
  wait(1s)
  tab.click("Practice")
  expect prompt(tab)[0] == "Practice" and tab.count(css(".scores")) == 0
}
