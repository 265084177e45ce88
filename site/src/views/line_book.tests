import test_tabs { BoundingBox, BrowserTab, css }
import ../support/playing {
  crash, fly_again, fly_along, hold_until_it_repeats, land_on_oak, open_game, open_practice, prompt,
  reload, wait_for_result, wait_for_screen, wait_out_double_press,
}
import ../support/reading { book, button, close_book, leave, open_book, read_book, shelve }
import ../support/sample_lines { pips_line, rivals_lines, straight_line, wide_of_the_birch }
import ../support/sentences { pips, straight }

with test_tabs

test "a landing in practice can be kept, once, and can still be set in a contest" {
  set_time_limit(120s)
  tab = open_game()
  open_book(tab)
  expect book(tab) == ["0 of 0 flown"] and tab.has_text(css(".book .empty"), "Keep this line")
  close_book(tab)

  tab.click("Practice")
  crash(tab)
  expect not tab.is_visible("Keep this line")
  for _ in 0..2 {
    fly_again(tab)
    land_on_oak(tab)
    tab.click("Keep this line")
    expect tab.is_visible("Kept")
  }

  leave(tab)
  expect read_book(tab) == ["1 of 1 flown", "*+Your line: {straight}"]
  reload(tab)
  expect read_book(tab) == ["1 of 1 flown", "*+Your line: {straight}"]
  for wood in ["Amber Hollow", "Moth Wood"] {
    tab.click(wood)
    expect read_book(tab) == ["0 of 0 flown"]
  }

  tab.click("Bluebell Ride")
  tab.click("Start the contest")
  land_on_oak(tab)
  expect prompt(tab) == ["You set a line", straight]
}

test "a landing in practice ticks what it matches, and keeping a known line only stars it" {
  set_time_limit(120s)
  tab = open_game()
  shelve(tab, straight_line(:bramble), 1)
  shelve(tab, pips_line(), 2)
  tab.click("Practice")
  land_on_oak(tab)
  leave(tab)
  expect read_book(tab) == ["1 of 2 flown", pips, "+Bramble’s line: {straight}"]
  tab.click("Practice")
  land_on_oak(tab)
  tab.click("Keep this line")
  leave(tab)
  expect read_book(tab) == ["1 of 2 flown", pips, "*+Bramble’s line: {straight}"]
}

test "watching a flight of the player's weight ticks nothing, and it can't be kept" {
  set_time_limit(120s)
  tab = open_game()
  shelve(tab, straight_line(:you), 1)
  open_book(tab)
  tab.click(button(1, "Watch"))
  tab.key_down("left")
  wait_for_result(tab)
  expect prompt(tab) == ["That was your line", straight]
  expect tab.texts(css(".prompt button")) == ["Watch again", "Back to the book"]
  tab.click("Watch again")
  tab.press("space")
  wait_for_result(tab)

  // A space bar that's held down mustn't go on to press Fly.
  hold_until_it_repeats(tab, "space")
  expect book(tab) == ["0 of 1 flown", "Your line: {straight}"]
  close_book(tab)
  tab.click("Practice")
  expect prompt(tab)[0] == "Practice"
}

test "an entry can be starred, unstarred and removed, and stays that way" {
  tab = open_game()
  for i, feat in [straight_line(:bramble), wide_of_the_birch(), pips_line()] {
    shelve(tab, feat, i + 1, is_starred: i == 0)
  }

  open_book(tab)
  tab.click(button(1, "Star"))
  tab.click(button(3, "Star"))
  tab.click(button(2, "Remove"))
  expect book(tab) == ["0 of 2 flown", "*{pips}", "Bramble’s line: {straight}"]
  tab.press("escape")
  expect tab.is_focused("Line book")
  reload(tab)
  expect read_book(tab) == ["0 of 2 flown", "*{pips}", "Bramble’s line: {straight}"]
}

test "a damaged entry is dropped alone, with a notice, and isn't mentioned again" {
  set_time_limit(120s)
  tab = open_game()
  shelve(tab, pips_line(), 1)
  shelve(tab, straight_line(:bramble), 2)
  key = "lines/{straight_line(:bramble).name()}"
  text = (tab.stored_file(key) else panic("it wasn't stored")).text()
  for damaged in [
    text[..text.size / 2],
    text.replace("-oak.", "-elm."),
    text.replace(straight_line(:bramble).write(), wide_of_the_birch().write()),
    text.replace(`"place":2`, `"place":9223372036854775807`),
    text.replace(`"is_starred":false,`, ""),
    "",
  ] {
    reload(tab)
    tab.store_file(key, damaged.bytes)
    open_book(tab)
    expect book(tab) == ["0 of 1 flown", pips]
    expect tab.is_visible("Dropped 1 damaged line from Bluebell Ride’s line book.")
    expect tab.stored_file(key) is none
  }

  reload(tab)
  expect read_book(tab) == ["0 of 1 flown", pips] and tab.count(css(".toast")) == 0
}

test "two tabs each keep a line at the same time, and both are in the book after a reload" {
  set_time_limit(240s)
  (first, second) = (open_practice(), open_practice())
  land_on_oak(first)
  fly_along(second, [(5.0, 25.0), (1.5, 42.0), (0.0, 60.0)])
  first.click("Keep this line")
  second.click("Keep this line")
  for tab in [first, second] {
    reload(tab)
    expect read_book(tab) == [
      "2 of 2 flown",
      "*+Your line: Right of the birch, under the beech bough and onto the oak.",
      "*+Your line: {straight}",
    ]
  }
}

test "if the browser won't save the book, the player is told and plays on" {
  set_time_limit(120s)
  tab = open_practice()
  tab.set_storage_full(true)
  land_on_oak(tab)
  tab.click("Keep this line")
  expect tab.is_visible(
    "This browser won’t save the line book, so a reload would undo its changes."
  )
  leave(tab)
  open_book(tab)
  expect book(tab) == ["1 of 1 flown", "*+Your line: {straight}"]
  expect tab.is_visible("This browser isn’t saving the book.")
}

test "an entry's map has the line's path, and names its trees from the perch onward" {
  tab = open_game()
  shelve(tab, pips_line(), 1)
  open_book(tab)
  expect tab.texts(css(".line-map text")) == ["birch", "aspen", "maple"]
  expect ["cx", "cy"].map(name => tab.attribute(css(".landing"), name)) == ["17.5", "64"]
  path = tab.attribute(css(".line-map .track"), "points")
  tab.press_in(button(1, "Fly"), "enter")
  expect tab.is_focused("Leap")
  expect path is not none and tab.attribute(css(".guide"), "points") == path
}

fn open_full_book() -> BrowserTab {
  tab = open_game(has_touch: true)
  tab.resize(320, 640)
  for i, feat in rivals_lines(:moth_wood, 50) { shelve(tab, feat, i + 1) }
  tab.click("Moth Wood")
  tab
}

test "a full book with one damaged entry opens with the other 49" {
  set_time_limit(120s)
  tab = open_full_book()
  tab.store_file("lines/{rivals_lines(:moth_wood, 1)[0].name()}", "\{".bytes)
  open_book(tab)
  expect book(tab)[0] == "0 of 49 flown" and tab.count(css(".entry")) == 49
  expect tab.is_visible("Dropped 1 damaged line from Moth Wood’s line book.")
}

fn is_inside(box: BoundingBox, frame: BoundingBox) -> Bool {
  frame.x <= box.x
    and box.x + box.width <= frame.x + frame.width
    and frame.y - 1.0 <= box.y
    and box.y + box.height <= frame.y + frame.height + 1.0
}

test "at 320 by 640, all of a full book can be read, and each button reached by keys and touch" {
  set_time_limit(5m)
  tab = open_full_book()
  open_book(tab)
  wait_for_screen()
  pages = tab.bounding_box(css(".pages"))
  expect is_inside(pages, BoundingBox { x: 0.0, y: 0.0, width: 320.0, height: 640.0 })
  expect not tab.overflows_horizontally(css(".pages"))
  for row in 1..=50 {
    entry = ".entry:nth-child({row})"
    frame = tab.bounding_box(css(entry))
    parts = tab.bounding_boxes(css("{entry} :is(text, button)"))
    for i, part in parts {
      expect is_inside(part, frame) and not parts[..i].any(other => other.overlaps(part))
    }

    expect not tab.overflows_horizontally(css(entry))
    for label in ["Watch", "Fly", "Star", "Copy link", "Remove"] {
      tab.press("tab")
      box = tab.bounding_box(button(row, label))
      expect tab.is_focused(button(row, label)) and is_inside(box, pages)
      expect box.width >= 44.0 and box.height >= 44.0
    }
  }

  // Each way back comes to the same place in the book.
  for label in ["Watch", "Fly"] {
    tab.tap(button(50, label))
    leave(tab)
    expect is_inside(tab.bounding_box(button(50, label)), pages)
  }

  tab.tap(button(50, "Star"))
  expect book(tab)[50].starts_with("*")
  tab.tap(button(50, "Remove"))
  wait_out_double_press()
  tab.tap(button(49, "Copy link"))
  expect book(tab)[0] == "0 of 49 flown" and tab.copied() is not none
}
