// Tapping a button while another finger is down.
import test_tabs { BrowserTab, css, wait }
import ./play/kept { Kept }
import ./playing { open_game, prompt, reload_and_carry_on, wait_for_result }
import ./resuming { facing_pips_line }

with test_tabs

const wood = "canvas"

fn open_phone() -> BrowserTab {
  tab = open_game(has_touch: true)
  tab.resize(390, 664)
  tab
}

fn put_down(tab: BrowserTab, target: Str, finger: Int) {
  box = tab.bounding_box(target)
  tab.finger_down(target, box.width / 2.0, box.height / 2.0, finger: finger)
}

fn tap_with_another(tab: BrowserTab, target: Str) {
  put_down(tab, target, 2)
  tab.finger_up(finger: 2)
}

// Where the map has the squirrel, and which way it points.
fn flyer(tab: BrowserTab) -> Text? { tab.attribute(css(".flyer"), "transform") }

test "Pause takes a tap while a thumb is on the wood or on Flare, and lets go of that thumb" {
  set_time_limit(120s)
  tab = open_phone()
  tab.store(:local, "contest", Kept(facing_pips_line(1), :not_begun).write())
  reload_and_carry_on(tab)
  tab.tap("Leap")
  wait(1s)
  kept = tab.stored(:local, "contest")
  if each(false, true) {
    put_down(tab, "Flare", 1)
  } else {
    put_down(tab, css(wood), 1)
    tab.finger_move(css(wood), 260.0, 260.0)
  }

  put_down(tab, "Pause", 2)
  for finger in each([2, 1], [1, 2]) { tab.finger_up(finger: finger) }
  place = flyer(tab)
  wait(10s)
  expect tab.is_visible("Paused") and flyer(tab) == place
  expect kept is not none and tab.stored(:local, "contest") == kept

  tab.tap("Carry on")
  expect tab.attribute("Flare", "aria-pressed") == "false" and tab.count(css(".stick")) == 0
  wait_for_result(tab)
  expect prompt(tab)[1] == "Hit the oak at 9.4 m/s. Flare sooner, to get down to 7.0 m/s."
}

test "Leap, Sound and Fly again each take one tap, while the finger that aimed goes on steering" {
  set_time_limit(120s)
  tab = open_phone()
  tab.click("Practice")
  wait(600ms)
  put_down(tab, css(wood), 1)
  tab.finger_move(css(wood), 215.0, 332.0)
  wait(300ms)
  tap_with_another(tab, "Leap")
  expect tab.count(css(".gauges")) == 1
  tab.finger_move(css(wood), 125.0, 332.0)
  tap_with_another(tab, "Sound")
  expect tab.attribute("Sound", "aria-pressed") == "false"

  // It leapt to the right, and ends on the left.
  wait_for_result(tab)
  expect flyer(tab)?.starts_with("translate(-") == true
  tap_with_another(tab, "Fly again")
  wait(2s)
  tab.finger_up()
  wait(2s)
  expect tab.is_visible("Leap") and tab.attribute("Sound", "aria-pressed") == "false"
}
