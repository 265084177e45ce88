// Tapping a button while another finger is down.
import test_tabs { BrowserTab, css, wait }
import ./kept { Kept }
import ../support/playing {
  crash, flyer, land_on_oak, open_game, prompt, reload, reload_and_carry_on, wait_for_result,
  wait_out_double_press,
}
import ../support/reading { open_link, sent_button }
import ../support/resuming { facing_pips_line }
import ../support/sample_lines { pips_line }
import ../support/sentences { unflared }

with test_tabs

const wood = "canvas"

fn open_phone() -> BrowserTab {
  tab = open_game(has_touch: true)
  tab.resize(390, 664)
  tab
}

fn touch(tab: BrowserTab, target: Str, finger: Int) {
  box = tab.bounding_box(target)
  tab.finger_down(target, box.width / 2.0, box.height / 2.0, finger: finger)
}

fn tap_with_another(tab: BrowserTab, target: Str) {
  touch(tab, target, 2)
  tab.finger_up(finger: 2)
}

test "Pause takes a tap while a thumb is on the wood or on Flare, and lets go of that thumb" {
  set_time_limit(120s)
  tab = open_phone()
  tab.store(:local, "contest", Kept(facing_pips_line(1), :not_begun).write())
  reload_and_carry_on(tab)
  tab.tap("Leap")
  wait(1s)
  kept = tab.stored(:local, "contest")
  if each(false, true) {
    touch(tab, "Flare", 1)
  } else {
    touch(tab, css(wood), 1)
    tab.finger_move(css(wood), 260.0, 260.0)
  }

  touch(tab, "Pause", 2)
  for finger in each([2, 1], [1, 2]) { tab.finger_up(finger: finger) }
  place = flyer(tab)
  wait(10s)
  expect tab.is_visible("Paused") and flyer(tab) == place
  expect kept is not none and tab.stored(:local, "contest") == kept

  tab.tap("Carry on")
  expect tab.attribute("Flare", "aria-pressed") == "false" and tab.count(css(".stick")) == 0
  wait_for_result(tab)
  expect prompt(tab)[1] == unflared
}

test "Leap, Sound and Fly again each take one tap, while the finger that aimed goes on steering" {
  set_time_limit(120s)
  tab = open_phone()
  tab.click("Practice")
  wait_out_double_press()
  touch(tab, css(wood), 1)
  tab.finger_move(css(wood), 215.0, 332.0)
  wait(300ms)
  tap_with_another(tab, "Leap")
  expect tab.count(css(".gauges")) == 1
  tab.finger_move(css(wood), 125.0, 332.0)
  tap_with_another(tab, "Sound")
  expect tab.attribute("Sound", "aria-pressed") == "false"

  // It leapt to the right, and ends on the left.
  wait_for_result(tab)
  expect flyer(tab).starts_with("translate(-")
  tap_with_another(tab, "Fly again")
  wait(2s)
  tab.finger_up()
  wait(2s)
  expect tab.is_visible("Leap") and tab.attribute("Sound", "aria-pressed") == "false"
}

test "with a thumb still down where Flare was, Fly again takes a tap, and a double tap as one" {
  set_time_limit(120s)
  tab = open_phone()
  tab.click("Practice")
  tab.press("space")
  touch(tab, "Flare", 1)
  wait_for_result(tab)
  tap_with_another(tab, "Fly again")
  tap_with_another(tab, "Leap")
  expect tab.is_visible("Leap")
  wait_out_double_press()
  tap_with_another(tab, "Leap")
  expect tab.attribute("Flare", "aria-pressed") == "false"
}

type Scene = menu | perch | air | paused | landed | missed | replay | replayed

// A finger goes down on the wood first, where no panel covers it.
fn set_scene(tab: BrowserTab, scene: Scene, has_thumb_down: Bool) {
  tab.store(:local, "sound", none)
  reload(tab)
  if scene is :missed | :replay | :replayed {
    open_link(tab, pips_line().write())
    tab.click(sent_button(if scene == :missed { "Fly" } else { "Watch" }))
  } else if scene != :menu {
    tab.click("Practice")
  }

  wait_out_double_press()
  if scene is :air | :paused | :replayed { tab.press("space") }
  if scene == :landed { land_on_oak(tab) }
  if scene == :missed { crash(tab) }
  wait(1s)
  if has_thumb_down { tab.finger_down(css(wood), 3.0, 200.0) }
  if scene == :paused { tab.press("p") }
}

// The scene's own buttons. Flare is held and not tapped, and the tools are the same in every scene.
table buttons_in(scene: Scene) -> Str {
  :menu   => ".start button"
  :air    => ".tools button"
  :paused => "dialog .row button"
  else    => "footer button"
}

type Hand = mouse | lone_finger | thumb_stays | thumb_lifts_first

fn shown_after_press(tab: BrowserTab, scene: Scene, button: Str, hand: Hand) -> Text {
  set_scene(tab, scene, hand is :thumb_stays | :thumb_lifts_first)
  match hand {
    :mouse => tab.click(button)
    :lone_finger => tab.tap(button)
    :thumb_stays => {
      tap_with_another(tab, button)
      tab.finger_up()
    }
    :thumb_lifts_first => {
      touch(tab, button, 2)
      for finger in [1, 2] { tab.finger_up(finger: finger) }
    }
  }

  wait(1s)
  tab.screen()
}

test "a tap on any button does just what a click does, whatever another finger is doing" {
  set_time_limit(5m)
  scene = each(Scene.menu, :perch, :air, :paused, :landed, :missed, :replay, :replayed)
  tab = open_phone()
  tab.resize(320, 480)
  set_scene(tab, scene, false)
  count = tab.count(css(buttons_in(scene)))
  expect count > 0
  for place in 1..=count {
    button = css("{buttons_in(scene)}:nth-of-type({place})")
    shown = Hand.all.map(hand => shown_after_press(tab, scene, button, hand))
    expect (place, shown) == (place, Hand.all.map(_ => shown[0]))
  }
}

test "no drag presses a button, wherever it starts and ends" {
  set_time_limit(120s)
  has_thumb_down = each(false, true)
  tab = open_phone()
  set_scene(tab, :air, has_thumb_down)
  for button in ["Back to the perch", "Pause", "Sound"] {
    // From the wood onto the button.
    tab.finger_down(css(wood), 200.0, 300.0, finger: 2)
    tab.finger_move(button, 19.0, 19.0, finger: 2)
    tab.finger_up(finger: 2)

    // From the button onto the wood, and then away and back again.
    for comes_back in [false, true] {
      touch(tab, button, 2)
      tab.finger_move(css(wood), 200.0, 300.0, finger: 2)
      if comes_back { tab.finger_move(button, 19.0, 19.0, finger: 2) }
      tab.finger_up(finger: 2)
    }

    expect (button, tab.count(css(".gauges")), tab.count(css("dialog"))) == (button, 1, 0)
    expect tab.attribute("Sound", "aria-pressed") == "true"
  }
}

test "lifting a finger that was down before the pause presses nothing, in the dialog or under it" {
  set_time_limit(120s)
  is_by_key = each(false, true)
  tab = open_phone()
  set_scene(tab, :perch, false)
  tab.press("p")
  boxes = tab.bounding_boxes(css("dialog .row button"))
  tab.press("escape")
  for place in 0..boxes.size + 3 {
    wait_out_double_press()
    if boxes.get(place) is some(box) {
      tab.finger_down(css(wood), box.x + 20.0, box.y + 20.0)
    } else {
      touch(tab, [css(wood), "Leap", "Sound"][place - boxes.size], 1)
    }

    if is_by_key { tab.press("p") } else { tap_with_another(tab, "Pause") }
    tab.finger_up()
    expect (place, tab.is_visible("Paused")) == (place, true)
    tab.press("escape")
    expect tab.is_visible("Leap") and tab.attribute("Sound", "aria-pressed") == "true"
  }
}

test "a finger whose button has gone doesn't press the one that comes up in its place" {
  set_time_limit(120s)
  tab = open_phone()
  set_scene(tab, :perch, false)
  touch(tab, "Leap", 1)
  tab.press("space")
  tab.press("r")
  tab.finger_up()
  expect tab.is_visible("Leap")
}
