import test_tabs { BrowserTab, css, wait }
import ./support/playing {
  flyer, land_on_oak, open_game, open_practice, prompt, wait_for_cue, wait_for_result,
}
import ./support/reading { open_link, sent_button }
import ./support/sample_lines { pips_line }
import ./support/sentences { straight, unflared }

with test_tabs

fn gauges(tab: BrowserTab) -> List<Text> { tab.texts(css(".gauges dd")) }

test "a flare on cue lands, and the page puts the flight into words" {
  set_time_limit(120s)
  tab = open_practice()
  land_on_oak(tab)
  expect prompt(tab) == ["Landed!", straight]
  tab.click("Fly again")
  expect tab.is_visible("Leap")
}

test "with no flare, the page says how much too fast it was" {
  set_time_limit(120s)
  tab = open_practice()
  tab.click("Leap")
  wait(4s)

  // After 3.4 seconds of flight, the squirrel has settled into its glide.
  expect gauges(tab) == ["19 m", "9.6 m/s"]
  wait_for_result(tab)
  expect prompt(tab) == ["Thud!", unflared]
}

test "a pause stops the flight, and lets go of the keys" {
  set_time_limit(120s)
  tab = open_practice()
  tab.click("Leap")
  wait(3s)
  tab.key_down("left")
  tab.press("escape")
  before = gauges(tab)
  wait(2s)
  expect gauges(tab) == before
  tab.click("Carry on")
  wait_for_cue(tab, "oak")
}

test "leaving the window in midair pauses the flight, and lets go of the keys" {
  set_time_limit(120s)
  tab = open_practice()
  tab.click("Leap")
  wait(2s)
  tab.key_down("right")
  tab.hide()
  wait(5s)
  tab.show()
  tab.click("Carry on")
  wait_for_cue(tab, "oak")
}

test "leaving the window on the perch stops the aim turning, and doesn't pause" {
  tab = open_practice()
  ahead = flyer(tab)
  tab.key_down("right")
  wait(200ms)
  tab.hide()
  tab.show()
  aimed = flyer(tab)
  wait(1s)
  expect flyer(tab) == aimed and aimed != ahead and tab.count(css("dialog")) == 0
}

test "leaving the window doesn't pause a replay" {
  set_time_limit(120s)
  tab = open_game()
  open_link(tab, pips_line().write())
  tab.click(sent_button("Watch"))
  wait(3s)
  tab.hide()
  tab.show()
  expect tab.count(css("dialog")) == 0
  wait_for_result(tab)
  expect prompt(tab)[0] == "That was Pip’s line"
}

test "the menu and the biggest contest fit a small phone" {
  set_time_limit(120s)
  tab = open_game(has_touch: true)
  tab.resize(360, 640)
  tab.click("Moth Wood")
  expect not tab.overflows_horizontally(css(".menu"))
  tab.click("Start the contest")
  expect not tab.overflows_horizontally(css(".scores"))
  boxes = tab.bounding_boxes(css(".overlay .panel"))
  for i, box in boxes {
    expect box.x >= 0.0 and box.x + box.width <= 360.0 and box.y + box.height <= 640.0
    expect not boxes[..i].any(other => other.overlaps(box))
  }
}

test "clicking and typing at random breaks nothing" {
  set_time_limit(5m)
  open_game().run_random_steps(60)
}
