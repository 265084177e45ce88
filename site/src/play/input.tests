// Steering by the keys, the drag and the Flare button.
import test_tabs { css, wait }
import ../support/playing {
  flyer, open_practice, prompt, wait_for_cue, wait_for_result, wait_out_double_press,
}
import ../support/sentences { straight, unflared }

with test_tabs

test "aiming to the left and banking to the right cross the wood" {
  set_time_limit(120s)
  tab = open_practice()
  tab.key_down("left")
  wait(1s)
  tab.key_up("left")
  tab.click("Leap")
  wait(1s)
  tab.key_down("d")
  wait(3s)
  tab.key_up("d")
  wait_for_result(tab)
  expect prompt(tab) == ["Thud!", "Strayed into the thicket."]
  expect flyer(tab).starts_with("translate(27.")
}

test "keys that pull against each other cancel out" {
  set_time_limit(120s)
  tab = open_practice()
  for key in ["left", "d", "w", "down"] { tab.key_down(key) }
  wait(1s)
  tab.click("Leap")
  wait_for_result(tab)
  expect prompt(tab) == ["Thud!", unflared] and flyer(tab).starts_with("translate(0 ")
}

test "dragging upward flares" {
  set_time_limit(120s)
  tab = open_practice()
  tab.click("Leap")
  tab.point_at(css("canvas"), 240.0, 300.0)
  tab.pointer_down()
  wait_for_cue(tab, "oak")
  tab.point_at(css("canvas"), 240.0, 220.0)
  wait_for_result(tab)
  expect prompt(tab) == ["Landed!", straight]
}

test "dragging to the left banks to the left" {
  set_time_limit(120s)
  tab = open_practice()
  tab.click("Leap")
  tab.point_at(css("canvas"), 240.0, 300.0)
  tab.pointer_down()
  tab.point_at(css("canvas"), 170.0, 305.0)
  wait_for_result(tab)
  expect flyer(tab).starts_with("translate(-27.")
}

test "an interrupted touch lets go of the stick, and the Flare button doesn't stay down" {
  set_time_limit(120s)
  tab = open_practice(has_touch: true)
  wait_out_double_press()
  tab.tap("Leap")
  tab.finger_down(css("canvas"), 300.0, 300.0)
  tab.finger_move(css("canvas"), 300.0, 380.0)
  expect tab.count(css(".stick")) == 1
  tab.cancel_touch()
  expect tab.count(css(".stick")) == 0

  wait_for_cue(tab, "oak")
  tab.finger_down("Flare", 40.0, 40.0)
  wait_for_result(tab)
  tab.finger_up()
  expect prompt(tab) == ["Landed!", straight]
  tab.tap("Fly again")
  wait_out_double_press()
  tab.tap("Leap")
  expect tab.attribute("Flare", "aria-pressed") == "false"
}

test "a pointer that slides off Flare holds it until it lifts" {
  tab = open_practice(has_touch: true)
  tab.press("space")
  tab.point_at("Flare", 40.0, 40.0)
  tab.pointer_down()
  tab.point_at(css("canvas"), 100.0, 300.0)
  expect tab.attribute("Flare", "aria-pressed") == "true"
  tab.pointer_up()
  expect tab.attribute("Flare", "aria-pressed") == "false"
}

test "a tap on Flare leaves the focus where it was" {
  tab = open_practice(has_touch: true)
  tab.press("space")
  tab.focus("Pause")
  tab.tap("Flare")
  expect tab.is_focused("Pause")
}
