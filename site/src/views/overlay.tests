import test_tabs { BrowserTab, css, wait }
import ../support/playing {
  crash, hold_until_it_repeats, open_game, open_practice, prompt, wait_for_result,
  wait_out_double_press,
}
import ../support/reading { button, open_book, shelve }
import ../support/sample_lines { rivals_lines }
import ../support/sentences { unflared }

with test_tabs

const back = "Back to the perch"

fn expect_an_unflared_leap(tab: BrowserTab) {
  wait(1s)
  tab.tap("Leap")
  expect tab.attribute("Flare", "aria-pressed") == "false"
  wait_for_result(tab)
  expect prompt(tab) == ["Thud!", unflared]
}

test "the help gives the key, and the button shows from the leap until the player goes on" {
  set_time_limit(120s)
  tab = open_practice()
  expect tab.has_text(css(".help"), "R back to the perch") and not tab.is_visible(back)
  tab.press("space")
  wait(1s)
  tab.click(back)
  expect tab.is_focused("Leap") and not tab.is_visible(back)
  crash(tab)
  tab.click(back)
  expect prompt(tab)[0] == "Practice"
  wait_out_double_press()
  crash(tab)
  tab.click("Fly again")
  expect not tab.is_visible(back)
}

test "on the button, Space still flares, and an Enter that's held doesn't go on to leap" {
  tab = open_practice()
  tab.press("space")
  tab.press_in(back, "space")
  expect tab.is_focused(back)
  hold_until_it_repeats(tab, "enter")
  expect tab.is_visible("Leap")
}

test "a second finger can tap the button while the first holds Flare, and no flare is left over" {
  set_time_limit(120s)
  tab = open_practice(has_touch: true)
  tab.press("space")
  tab.finger_down("Flare", 40.0, 40.0)
  wait(1s)
  expect tab.attribute("Flare", "aria-pressed") == "true"
  tab.finger_down(back, 19.0, 19.0, finger: 2)
  for finger in each([2, 1], [1, 2]) { tab.finger_up(finger: finger) }
  expect tab.is_visible("Leap")
  expect_an_unflared_leap(tab)
}

test "a finger that was on Flare doesn't press Leap, which comes up under it" {
  set_time_limit(120s)
  tab = open_practice(has_touch: true)
  tab.resize(640, 320)
  tab.press("space")
  wait(1s)
  flare = tab.bounding_box("Flare")
  tab.finger_down("Flare", 48.0, 76.0)
  tab.press("r")
  leap = tab.bounding_box("Leap")
  expect leap.y < flare.y + 76.0 and flare.x + 48.0 < leap.x + leap.width
  tab.finger_up()
  expect_an_unflared_leap(tab)
}

// The name tags keep clear of every panel, so the button has to be one.
fn expect_button_in_the_clear(tab: BrowserTab, width: Int) {
  box = tab.bounding_box(css(".panel[aria-label='{back}']"))
  others = tab.bounding_boxes(css(".overlay :is(button, .panel, .cue)"))
  expect (width, others.count(other => other.overlaps(box))) == (width, 1)

  pause = tab.bounding_box("Pause")
  expect box.x >= 0.0 and box.y == pause.y and 0.0 < pause.x - box.x - box.width <= 9.0
  expect others.all(other => other.x + other.width <= F64(width))
}

test "against a line of six steps, the button covers nothing, and a tap on it starts no drag" {
  set_time_limit(120s)
  (width, height) = each((320, 640), (1280, 800))
  tab = open_game(has_touch: true)
  tab.resize(width, height)
  shelve(tab, rivals_lines(:moth_wood, 50).filter(it => it.line().passes.size == 5)[0], 1)
  tab.click("Moth Wood")
  open_book(tab)
  tab.click(button(1, "Fly"))
  tab.press("space")
  wait(1s)
  expect tab.count(css(".line li")) == 6
  expect_button_in_the_clear(tab, width)
  tab.screenshot("back-to-the-perch-{width}")

  tab.finger_down(back, 19.0, 19.0)
  expect tab.count(css(".stick")) == 0
  tab.finger_up()
  expect tab.count(css(".stick")) == 0 and tab.is_visible("Leap")
  expect tab.attribute("Sound", "aria-pressed") == "true" and not tab.is_visible("Paused")
}

test "in the biggest contest, the button covers nothing and moves nothing, from 320 px wide" {
  set_time_limit(120s)
  tab = open_game(has_touch: true)
  tab.click("Moth Wood")
  for width in [320, 360, 390, 399, 400, 480, 640, 641, 737, 1280] {
    tab.resize(width, 640)
    tab.click("Start the contest")
    steady = css(".scores li, .map, [aria-label=Pause], [aria-label=Sound]")
    before = tab.bounding_boxes(steady)
    tab.press("space")
    expect_button_in_the_clear(tab, width)
    expect (width, tab.bounding_boxes(steady)) == (width, before)
    tab.click("Pause")
    tab.click("Give up the contest")
    wait_out_double_press()
  }
}
