// The keys, the drag and the Flare button.
import test_tabs { BrowserTab, css, wait }
import ../support/playing {
  flyer, hold_until_it_repeats, open_game, open_practice, prompt, wait_for_cue, wait_for_result,
  wait_out_double_press,
}
import ../support/sentences { straight, unflared }

with test_tabs

test "aiming to the left and banking to the right cross the wood" {
  set_time_limit(120s)
  tab = open_practice()
  tab.key_down("left")
  wait(1s)
  tab.key_up("left")
  tab.click("Leap")
  wait(1s)
  tab.key_down("d")
  wait(3s)
  tab.key_up("d")
  wait_for_result(tab)
  expect prompt(tab) == ["Thud!", "Strayed into the thicket."]
  expect flyer(tab).starts_with("translate(27.")
}

test "keys that pull against each other cancel out" {
  set_time_limit(120s)
  tab = open_practice()
  for key in ["left", "d", "w", "down"] { tab.key_down(key) }
  wait(1s)
  tab.click("Leap")
  wait_for_result(tab)
  expect prompt(tab) == ["Thud!", unflared] and flyer(tab).starts_with("translate(0 ")
}

test "dragging upward flares" {
  set_time_limit(120s)
  tab = open_practice()
  tab.click("Leap")
  tab.point_at(css("canvas"), 240.0, 300.0)
  tab.pointer_down()
  wait_for_cue(tab, "oak")
  tab.point_at(css("canvas"), 240.0, 220.0)
  wait_for_result(tab)
  expect prompt(tab) == ["Landed!", straight]
}

test "dragging to the left banks to the left" {
  set_time_limit(120s)
  tab = open_practice()
  tab.click("Leap")
  tab.point_at(css("canvas"), 240.0, 300.0)
  tab.pointer_down()
  tab.point_at(css("canvas"), 170.0, 305.0)
  wait_for_result(tab)
  expect flyer(tab).starts_with("translate(-27.")
}

test "an interrupted touch lets go of the stick, and the Flare button doesn't stay down" {
  set_time_limit(120s)
  tab = open_practice(has_touch: true)
  wait_out_double_press()
  tab.tap("Leap")
  tab.finger_down(css("canvas"), 300.0, 300.0)
  tab.finger_move(css("canvas"), 300.0, 380.0)
  expect tab.count(css(".stick")) == 1
  tab.cancel_touch()
  expect tab.count(css(".stick")) == 0

  wait_for_cue(tab, "oak")
  tab.finger_down("Flare", 40.0, 40.0)
  wait_for_result(tab)
  tab.finger_up()
  expect prompt(tab) == ["Landed!", straight]
  tab.tap("Fly again")
  wait_out_double_press()
  tab.tap("Leap")
  expect tab.attribute("Flare", "aria-pressed") == "false"
}

test "a pointer that slides off Flare holds it until it lifts" {
  tab = open_practice(has_touch: true)
  tab.press("space")
  tab.point_at("Flare", 40.0, 40.0)
  tab.pointer_down()
  tab.point_at(css("canvas"), 100.0, 300.0)
  expect tab.attribute("Flare", "aria-pressed") == "true"
  tab.pointer_up()
  expect tab.attribute("Flare", "aria-pressed") == "false"
}

test "a tap on Flare leaves the focus where it was" {
  tab = open_practice(has_touch: true)
  tab.press("space")
  tab.focus("Pause")
  tab.tap("Flare")
  expect tab.is_focused("Pause")
}

test "a space bar that's held from the leap doesn't flare, or dismiss the result" {
  set_time_limit(120s)
  tab = open_practice()
  tab.key_down("space")
  wait(1s)
  tab.key_repeat("space")
  wait_for_cue(tab, "oak")
  tab.key_up("space")
  tab.key_down("space")
  wait_for_result(tab)
  tab.key_repeat("space")
  tab.key_up("space")
  expect prompt(tab) == ["Landed!", straight]
  tab.press("space")
  expect tab.is_visible("Leap")
}

test "an Escape that's held down stays paused" {
  tab = open_practice()
  tab.click("Leap")
  hold_until_it_repeats(tab, "escape")
  expect tab.is_visible("Paused")
}

type Scene = menu | perch | air | paused | result

// The headings that show once a key has been pressed, has repeated, and has been let go. This
// starts and ends at the menu.
fn headings_after(tab: BrowserTab, scene: Scene, key: Str, repeats: Int) -> List<Text> {
  if scene != :menu { tab.click("Practice") }
  if scene is :air | :paused | :result { tab.click("Leap") }
  if scene == :paused { tab.click("Pause") }
  if scene == :result {
    tab.key_down("down")
    wait_for_result(tab)
    tab.key_up("down")
  }

  tab.key_down(key)
  wait(500ms)
  for _ in 0..repeats { tab.key_repeat(key) }
  tab.key_up(key)
  headings = tab.texts(css("h1, h2"))
  if tab.count(css(".menu")) == 0 {
    if not tab.is_visible("Paused") { tab.click("Pause") }
    tab.click(css("dialog button:not(.primary)"))
  }

  headings
}

test "a key that's held down does just what one press does" {
  set_time_limit(5m)
  tab = open_game()
  tab.resize(320, 480)
  for scene in Scene.all {
    for key in ["space", "enter", "escape", "p"] {
      once = headings_after(tab, scene, key, 0)
      expect (scene, key, headings_after(tab, scene, key, 1)) == (scene, key, once)
    }
  }
}
