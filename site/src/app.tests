import test_tabs { css, wait }
import ./support/playing { gauges, land_on_oak, open_game, open_practice, prompt, wait_for_result }
import ./support/sentences { straight, unflared }

with test_tabs

test "a flare on cue lands, and the page puts the flight into words" {
  set_time_limit(120s)
  tab = open_practice()
  land_on_oak(tab)
  expect prompt(tab) == ["Landed!", straight]
  tab.click("Fly again")
  expect tab.is_visible("Leap")
}

test "with no flare, the page says how much too fast it was" {
  set_time_limit(120s)
  tab = open_practice()
  tab.click("Leap")
  wait(4s)

  // After 3.4 seconds of flight, the squirrel has settled into its glide.
  expect gauges(tab) == ["19 m", "9.6 m/s"]
  wait_for_result(tab)
  expect prompt(tab) == ["Thud!", unflared]
}

test "the menu and the biggest contest fit a small phone" {
  set_time_limit(120s)
  tab = open_game(has_touch: true)
  tab.resize(360, 640)
  tab.click("Moth Wood")
  expect not tab.overflows_horizontally(css(".menu"))
  tab.click("Start the contest")
  expect not tab.overflows_horizontally(css(".scores"))
  boxes = tab.bounding_boxes(css(".overlay .panel"))
  for i, box in boxes {
    expect box.x >= 0.0 and box.x + box.width <= 360.0 and box.y + box.height <= 640.0
    expect not boxes[..i].any(other => other.overlaps(box))
  }
}

test "clicking and typing at random breaks nothing" {
  set_time_limit(5m)
  open_game().run_random_steps(60)
}
