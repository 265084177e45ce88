// Going back to the perch, by R and by its button.
import test_tabs { BrowserTab, becomes_true, css, wait }
import ./play/luck { Luck }
import ./support/playing {
  SameLuck, crash, flyer, follow_map, hold_until_it_repeats, land_on_oak, letters, open_game,
  open_practice, prompt, reload, reload_and_carry_on, wait_for_cue, wait_for_result,
  wait_for_screen, wait_out_double_press,
}
import ./support/reading {
  book, button, close_book, leave, open_book, read_book, sent_button, shelve,
}
import ./support/resuming { everything_shown, facing_pips_line, open_with }
import ./support/sample_lines { pips_line, rivals_lines, straight_line }
import ./support/sentences { pips, straight, unflared }

with test_tabs

const back = "Back to the perch"

fn aim_right(tab: BrowserTab) {
  tab.key_down("right")
  wait(500ms)
  tab.key_up("right")
}

fn untouched_path(tab: BrowserTab) -> Text? {
  tab.press("space")
  wait_for_result(tab)
  tab.attribute(css(".track"), "points")
}

// The menu has no map.
fn words_and_flyer(tab: BrowserTab) -> (Text, Text?) {
  (tab.screen(), if tab.count(css(".menu")) == 0 { flyer(tab) } else { none })
}

fn expect_r_to_do_nothing(tab: BrowserTab) {
  before = words_and_flyer(tab)
  tab.press("r")
  expect words_and_flyer(tab) == before and tab.count(css(".tools button")) < 3
}

test "R goes back to the perch with the same aim, and the next leap is like a first one" {
  set_time_limit(120s)
  tab = open_practice()
  ahead = flyer(tab)
  aim_right(tab)
  aimed = flyer(tab)
  tab.click("Leap")
  wait(2s)
  expect tab.count(css(".tools button")) == 3
  tab.press("r")
  expect flyer(tab) == aimed and aimed != ahead and tab.is_focused("Leap")
  wait(10s)
  expect flyer(tab) == aimed and tab.is_visible("Leap")
  path = untouched_path(tab)

  // "Fly again" still points straight ahead.
  tab.click("Fly again")
  expect flyer(tab) == ahead
  aim_right(tab)
  expect flyer(tab) == aimed and untouched_path(tab) == path
  tab.press("r")
  expect flyer(tab) == aimed and tab.is_focused("Leap")
}

test "R keeps the line from a book or a link, as it was before the leap, and it can be matched" {
  set_time_limit(120s)
  is_link = each(false, true)
  tab = open_game(address: if is_link { "/#{pips_line().write()}" } else { "/" })
  if not is_link {
    shelve(tab, pips_line(), 1)
    open_book(tab)
  }

  tab.click(css("dialog button", text: "Fly"))
  wait_for_screen()
  (shown, curtain) = (everything_shown(tab), tab.color_at(css("canvas"), 210.0, 320.0))
  tab.click("Leap")
  expect becomes_true(5s, () => tab.count(css(".line .made")) == 1)
  tab.press("r")
  wait_for_screen()
  expect prompt(tab)[0] == "Match Pip’s line" and everything_shown(tab) == shown
  expect tab.count(css(".line .ahead")) == 3 and tab.count(css(".made, .missed")) == 0
  expect tab.attribute(css(".track"), "points") == "0.00,0.00"
  expect tab.color_at(css("canvas"), 210.0, 320.0) == curtain

  way_back = if is_link { "Back to the link" } else { "Back to the book" }
  expect tab.texts(css(".prompt button")) == [way_back, "Leap"]
  follow_map(tab)
  expect prompt(tab)[0] == "Matched!"
  tab.click(way_back)
  wait_out_double_press()
  if is_link { tab.click(sent_button("Line book")) }
  expect book(tab) == ["1 of 1 flown", "+{pips}"]
}

test "R keeps the player's own line to match" {
  set_time_limit(120s)
  tab = open_practice()
  land_on_oak(tab)
  tab.click("Match this line")
  wait_out_double_press()
  shown = everything_shown(tab)
  crash(tab)
  tab.press("r")
  expect prompt(tab)[0] == "Match your own line" and everything_shown(tab) == shown
}

fn fly_and_flare_on_cue(tab: BrowserTab) {
  tab.click(button(1, "Fly"))
  tab.press("space")
  wait_for_cue(tab, "oak")
  tab.key_down("up")
}

test "a flight that's left just before the oak ticks nothing, and one that had landed does" {
  set_time_limit(120s)
  tab = open_game()
  shelve(tab, straight_line(:bramble), 1)
  open_book(tab)
  fly_and_flare_on_cue(tab)
  expect becomes_true(2s, () => tab.is_visible("Slow enough to land"))
  expect tab.count(css(".line .made")) == 2
  tab.press("r")
  tab.key_up("up")
  wait(3s)
  expect tab.texts(css(".prompt button")) == ["Back to the book", "Leap"]
  tab.click("Back to the book")
  wait_out_double_press()
  expect book(tab) == ["0 of 1 flown", "Bramble’s line: {straight}"]

  fly_and_flare_on_cue(tab)
  expect becomes_true(3s, () => tab.count(css(".line .made")) == 3)
  expect tab.count(css(".prompt")) == 0
  tab.press("r")
  tab.key_up("up")
  expect tab.is_visible("Leap")
  tab.click("Back to the book")
  expect book(tab) == ["1 of 1 flown", "+Bramble’s line: {straight}"]
  reload(tab)
  expect read_book(tab) == ["1 of 1 flown", "+Bramble’s line: {straight}"]
}

test "keys that are held through R don't leap, turn the aim, flare, or go back again" {
  set_time_limit(120s)
  key = each("space", "up", "left")
  tab = open_practice()
  ahead = flyer(tab)
  tab.click("Leap")
  tab.key_down(key)
  wait(1s)
  tab.key_down("r")
  for _ in 0..10 {
    wait(200ms)
    for held in [key, "r"] { tab.key_repeat(held) }
    expect tab.is_visible("Leap") and flyer(tab) == ahead
  }

  tab.key_up(key)
  expect tab.is_visible("Leap")
  tab.press("space")
  wait(1s)
  tab.key_repeat("r")
  wait_for_result(tab)
  tab.key_repeat("r")
  expect prompt(tab) == ["Thud!", unflared]
}

test "a drag is let go by R, and a key works once it's pressed again" {
  set_time_limit(120s)
  tab = open_practice()
  ahead = flyer(tab)
  tab.click("Leap")
  tab.key_down("up")
  tab.point_at(css("canvas"), 240.0, 300.0)
  tab.pointer_down()
  tab.point_at(css("canvas"), 170.0, 300.0)
  wait(1s)
  tab.press("r")
  tab.point_at(css("canvas"), 150.0, 300.0)
  wait(1s)
  tab.pointer_up()
  tab.key_up("up")
  expect flyer(tab) == ahead
  land_on_oak(tab)
  expect prompt(tab) == ["Landed!", straight]
}

test "R does nothing at the menu, in the book, on the perch, in a replay, or while paused" {
  set_time_limit(120s)
  tab = open_game()
  shelve(tab, pips_line(), 1)
  wait(2s)
  expect_r_to_do_nothing(tab)
  open_book(tab)
  expect_r_to_do_nothing(tab)
  tab.click(button(1, "Watch"))
  wait(3s)
  expect_r_to_do_nothing(tab)
  wait_for_result(tab)
  expect_r_to_do_nothing(tab)
  leave(tab)
  close_book(tab)

  tab.click("Practice")
  aim_right(tab)
  expect_r_to_do_nothing(tab)
  tab.click("Leap")
  wait(1s)
  tab.click("Pause")
  expect_r_to_do_nothing(tab)
  tab.click("Carry on")
  expect not tab.is_visible("Leap")
}

test "Ctrl+R and Cmd+R aren't taken for R" {
  tab = open_practice()
  tab.click("Leap")
  tab.press(each("ctrl+r", "meta+r"))
  expect tab.count(css(".gauges")) == 1
}

test "Pip's attempt comes out the same, however often R is pressed"
    with Luck = SameLuck { always: 7 } {
  set_time_limit(120s)
  var results = List<List<Text>>()
  for presses in [0, 8] {
    tab = open_game(browser: "pressing {presses}")
    tab.click("Start the contest")
    land_on_oak(tab)
    tab.click("Pip’s turn")
    for _ in 0..presses {
      expect_r_to_do_nothing(tab)
      wait(700ms)
    }

    wait_for_result(tab)
    if presses > 0 { expect_r_to_do_nothing(tab) }
    results.push(everything_shown(tab))
    tab.close()
  }

  expect results[1] == results[0]
}

test "going back in practice leaves the kept contest, the trophies and the book alone" {
  set_time_limit(120s)
  tab = open_with(facing_pips_line(1))
  (shown, kept) = (everything_shown(tab), tab.stored(:local, "contest"))
  tab.store(:local, "trophies", `{"woods":["moth_wood"]}`)
  shelve(tab, straight_line(:bramble), 1)
  reload(tab)
  tab.click("Practice")
  for _ in 0..10 {
    tab.press("space")
    wait(500ms)
    tab.press("r")
    expect tab.is_visible("Leap")
  }

  expect kept is not none and tab.stored(:local, "contest") == kept
  expect tab.stored(:local, "trophies") == `{"woods":["moth_wood"]}`
  reload(tab)
  expect read_book(tab) == ["0 of 1 flown", "Bramble’s line: {straight}"]
  tab.click("Carry on the contest")
  expect everything_shown(tab) == shown
}

test "in a contest, R uses up a setter's first try, even after a reload, and can't save the second" {
  set_time_limit(120s)
  tab = open_game()
  tab.click("Start the contest")
  aim_right(tab)
  aimed = flyer(tab)
  tab.press("space")
  wait(1s)
  tab.press("r")
  expect prompt(tab)[0] == "One more try to set a line" and flyer(tab) == aimed
  reload_and_carry_on(tab)
  wait(1s)
  expect prompt(tab)[0] == "One more try to set a line"

  tab.press("space")
  wait(1s)
  expect_r_to_do_nothing(tab)
  wait_for_result(tab)
  expect_r_to_do_nothing(tab)
  expect prompt(tab)[0] == "You lost the turn" and letters(tab) == ["", "", ""]
}

test "in a contest, R doesn't save an attempt from its letter" {
  set_time_limit(120s)
  tab = open_with(facing_pips_line(1))
  tab.click("Leap")
  wait(2s)
  expect_r_to_do_nothing(tab)
  wait_for_result(tab)
  expect_r_to_do_nothing(tab)
  expect prompt(tab) == ["You missed, and took the H", unflared]
}

fn expect_an_unflared_leap(tab: BrowserTab) {
  wait(1s)
  tab.tap("Leap")
  expect tab.attribute("Flare", "aria-pressed") == "false"
  wait_for_result(tab)
  expect prompt(tab) == ["Thud!", unflared]
}

test "the help gives the key, and the button shows from the leap until the player goes on" {
  set_time_limit(120s)
  tab = open_practice()
  expect tab.has_text(css(".help"), "R back to the perch") and not tab.is_visible(back)
  tab.press("space")
  wait(1s)
  tab.click(back)
  expect tab.is_focused("Leap") and not tab.is_visible(back)
  crash(tab)
  tab.click(back)
  expect prompt(tab)[0] == "Practice"
  wait_out_double_press()
  crash(tab)
  tab.click("Fly again")
  expect not tab.is_visible(back)
}

test "on the button, Space still flares, and an Enter that's held doesn't go on to leap" {
  tab = open_practice()
  tab.press("space")
  tab.press_in(back, "space")
  expect tab.is_focused(back)
  hold_until_it_repeats(tab, "enter")
  expect tab.is_visible("Leap")
}

test "a second finger can tap the button while the first holds Flare, and no flare is left over" {
  set_time_limit(120s)
  tab = open_practice(has_touch: true)
  tab.press("space")
  tab.finger_down("Flare", 40.0, 40.0)
  wait(1s)
  expect tab.attribute("Flare", "aria-pressed") == "true"
  tab.finger_down(back, 19.0, 19.0, finger: 2)
  for finger in each([2, 1], [1, 2]) { tab.finger_up(finger: finger) }
  expect tab.is_visible("Leap")
  expect_an_unflared_leap(tab)
}

test "a finger that was on Flare doesn't press Leap, which comes up under it" {
  set_time_limit(120s)
  tab = open_practice(has_touch: true)
  tab.resize(640, 320)
  tab.press("space")
  wait(1s)
  flare = tab.bounding_box("Flare")
  tab.finger_down("Flare", 48.0, 76.0)
  tab.press("r")
  leap = tab.bounding_box("Leap")
  expect leap.y < flare.y + 76.0 and flare.x + 48.0 < leap.x + leap.width
  tab.finger_up()
  expect_an_unflared_leap(tab)
}

// The name tags keep clear of every panel, so the button has to be one.
fn expect_button_in_the_clear(tab: BrowserTab, width: Int) {
  box = tab.bounding_box(css(".panel[aria-label='{back}']"))
  others = tab.bounding_boxes(css(".overlay :is(button, .panel, .cue)"))
  expect (width, others.count(other => other.overlaps(box))) == (width, 1)

  pause = tab.bounding_box("Pause")
  expect box.x >= 0.0 and box.y == pause.y and 0.0 < pause.x - box.x - box.width <= 9.0
  expect others.all(other => other.x + other.width <= F64(width))
}

test "against a line of six steps, the button covers nothing, and a tap on it starts no drag" {
  set_time_limit(120s)
  (width, height) = each((320, 640), (1280, 800))
  tab = open_game(has_touch: true)
  tab.resize(width, height)
  shelve(tab, rivals_lines(:moth_wood, 50).filter(it => it.line().passes.size == 5)[0], 1)
  tab.click("Moth Wood")
  open_book(tab)
  tab.click(button(1, "Fly"))
  tab.press("space")
  wait(1s)
  expect tab.count(css(".line li")) == 6
  expect_button_in_the_clear(tab, width)
  tab.screenshot("back-to-the-perch-{width}")

  tab.finger_down(back, 19.0, 19.0)
  expect tab.count(css(".stick")) == 0
  tab.finger_up()
  expect tab.count(css(".stick")) == 0 and tab.is_visible("Leap")
  expect tab.attribute("Sound", "aria-pressed") == "true" and not tab.is_visible("Paused")
}

test "in the biggest contest, the button covers nothing and moves nothing, from 320 px wide" {
  set_time_limit(120s)
  tab = open_game(has_touch: true)
  tab.click("Moth Wood")
  for width in [320, 360, 390, 399, 400, 480, 640, 641, 737, 1280] {
    tab.resize(width, 640)
    tab.click("Start the contest")
    steady = css(".scores li, .map, [aria-label=Pause], [aria-label=Sound]")
    before = tab.bounding_boxes(steady)
    tab.press("space")
    expect_button_in_the_clear(tab, width)
    expect (width, tab.bounding_boxes(steady)) == (width, before)
    tab.click("Pause")
    tab.click("Give up the contest")
    wait_out_double_press()
  }
}
