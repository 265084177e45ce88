import test_tabs { css, wait }
import ../support/playing {
  hold_until_it_repeats, letters, open_game, prompt, reload, used_lines, wait_out_double_press,
}
import ../support/reading { read_book }
import ../support/resuming { facing_pips_line, open_with }

with test_tabs

test "each wood introduces its own rivals, and they enter its contest" {
  tab = open_game()
  expect tab.texts(css(".who")) == ["Pip 85 g", "Bramble 210 g"]
  tab.click("Moth Wood")
  expect tab.texts(css(".who")) == ["Wisp 95 g", "Old Sorrel 155 g", "Conker 180 g"]
  tab.click("Start the contest")
  expect tab.texts(css(".scores b")) == ["You", "Wisp", "Old Sorrel", "Conker"]
  expect letters(tab) == ["", "", "", ""] and prompt(tab)[0] == "Set a line"
  expect not tab.overflows_horizontally(css(".scores"))
}

test "starting another contest asks first, and giving up removes the kept one" {
  set_time_limit(120s)
  tab = open_with(facing_pips_line(1))
  reload(tab)
  kept = tab.stored(:local, "contest")
  tab.click("Moth Wood")

  // A key that's held down mustn't go on to answer the question.
  tab.focus("Start the contest")
  hold_until_it_repeats(tab, "enter")
  expect tab.is_visible("That gives up your unfinished contest in Bluebell Ride.")
  tab.click("Keep it")
  expect tab.is_visible("Carry on the contest") and tab.stored(:local, "contest") == kept

  wait_out_double_press()
  tab.click("Start the contest")
  tab.click("Start a new one")
  reload(tab)
  expect tab.texts(css(".start .primary small")) == ["in Moth Wood"]
  tab.click("Carry on the contest")
  expect letters(tab) == ["", "", "", ""] and used_lines(tab).is_empty()
  wait_out_double_press()
  tab.click("Pause")
  tab.click("Give up the contest")
  expect not tab.is_visible("Carry on the contest") and tab.stored(:local, "contest") is none
}

test "the menu's buttons fit a phone on its side" {
  tab = open_game(has_touch: true)
  tab.resize(640, 320)
  tab.click("Start the contest")
  tab.reload()
  boxes = tab.bounding_boxes(css(".menu :is(h1, button)"))
  expect boxes.size == 8 and boxes.all(box => box.y >= 0.0 and box.y + box.height <= 320.0)
}

test "the flights behind the menu save nothing, and add no line to the book" {
  set_time_limit(120s)
  tab = open_game()
  wait(30s)
  expect tab.stored_keys(:local).is_empty() and read_book(tab) == ["0 of 0 flown"]
}
