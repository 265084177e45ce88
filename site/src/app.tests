import test_tabs { BrowserTab, css, wait }
import ./playing { land_on_oak, open_practice, prompt, wait_for_cue, wait_for_result }

with test_tabs

const oak_line = "Left of the birch, under the beech bough and onto the oak."

fn gauges(tab: BrowserTab) -> List<Text> { tab.texts(css(".gauges dd")) }

test "a flare on cue lands, and the page puts the flight into words" {
  tab = open_practice()
  land_on_oak(tab)
  expect prompt(tab) == ["Landed!", oak_line]
  tab.click("Fly again")
  expect tab.is_visible("Leap")
}

test "with no flare, the page says how much too fast it was" {
  tab = open_practice()
  tab.click("Leap")
  wait(4s)

  // After 3.4 seconds of flight, the squirrel has settled into its glide.
  expect gauges(tab) == ["19 m", "9.6 m/s"]
  wait_for_result(tab)
  expect prompt(tab) == ["Thud!", "Hit the oak at 9.4 m/s. Flare sooner, to get down to 7.0 m/s."]
}

test "a space bar that's held from the leap doesn't flare, or dismiss the result" {
  tab = open_practice()
  tab.key_down("space")
  wait(1s)
  tab.key_repeat("space")
  wait_for_cue(tab, "oak")
  tab.key_up("space")
  tab.key_down("space")
  wait_for_result(tab)
  tab.key_repeat("space")
  tab.key_up("space")
  expect prompt(tab) == ["Landed!", oak_line]
  tab.press("space")
  expect tab.is_visible("Leap")
}

test "aiming to the left and banking to the right cross the wood" {
  tab = open_practice()
  tab.key_down("left")
  wait(1s)
  tab.key_up("left")
  tab.click("Leap")
  wait(1s)
  tab.key_down("d")
  wait(3s)
  tab.key_up("d")
  wait_for_result(tab)
  expect prompt(tab) == ["Thud!", "Strayed into the thicket."]
}

test "a pause stops the flight, and lets go of the keys" {
  tab = open_practice()
  tab.click("Leap")
  wait(3s)
  tab.key_down("left")
  tab.press("escape")
  before = gauges(tab)
  wait(2s)
  expect gauges(tab) == before
  tab.click("Carry on")
  wait_for_cue(tab, "oak")
}

test "dragging upward flares" {
  tab = open_practice()
  tab.click("Leap")
  tab.point_at(css("canvas"), 240.0, 300.0)
  tab.pointer_down()
  wait_for_cue(tab, "oak")
  tab.point_at(css("canvas"), 240.0, 220.0)
  wait_for_result(tab)
  expect prompt(tab) == ["Landed!", oak_line]
}

test "an interrupted touch lets go of the stick, and the Flare button doesn't stay down" {
  tab = open_practice(has_touch: true)
  tab.tap("Leap")
  tab.finger_down(css("canvas"), 300.0, 300.0)
  tab.finger_move(css("canvas"), 300.0, 380.0)
  expect tab.count(css(".stick")) == 1
  tab.cancel_touch()
  expect tab.count(css(".stick")) == 0

  wait_for_cue(tab, "oak")
  tab.finger_down("Flare", 40.0, 40.0)
  wait_for_result(tab)
  tab.finger_up()
  expect prompt(tab) == ["Landed!", oak_line]
  tab.tap("Fly again")

  // A tap in the same place any sooner would be taken for a double press.
  wait(1s)
  tab.tap("Leap")
  expect tab.attribute("Flare", "aria-pressed") == "false"
}
