import test_tabs { BrowserTab, becomes_true, css, wait }
import ../support/playing {
  crash, letters, open_game, prompt, reload, used_lines, wait_for_result, wait_for_screen,
  wait_out_double_press,
}
import ../support/reading {
  book, button, leave, open_book, open_link, read_book, sent_button, shelve,
}
import ../support/resuming { everything_shown, facing_pips_line, open_with }
import ../support/sample_lines { bad_texts, pips_line, rivals_lines, straight_line }
import ../support/sentences { pips, straight }
import ./copier { Copier }

with test_tabs

const refusal = "That link is damaged, or its line can’t be flown here."

fn sent(tab: BrowserTab) -> List<Text> { tab.texts(css(".sent :is(h2, h3, p)")) }

// The path on the map, once this button has played a replay.
fn watched_path(tab: BrowserTab, watch: Str) -> Text {
  tab.click(watch)
  tab.press("space")
  wait_for_result(tab)
  path = tab.attribute(css(".track"), "points") else panic("there's no path")
  tab.press("space")
  wait_out_double_press()
  path
}

test "links open in a new browser as the same lines, and add them once, with no star or tick" {
  set_time_limit(240s)
  sender = open_game()
  shelve(sender, straight_line(:you), 1, is_starred: true)
  shelve(sender, pips_line(), 2)
  open_book(sender)
  var texts = List<Text>(), paths = List<Text>()
  for row in [2, 1] {
    sender.click(button(row, "Copy link"))
    address = sender.copied() else panic("nothing was copied")
    expect address.starts_with("http") and address.size <= 4000
    texts.push(address.cut_text("/#").1 else panic("it has no #"))
    paths.push(watched_path(sender, button(row, "Watch")))
  }

  sender.close()
  tab = open_game(address: "/#{texts[0]}", browser: "friend")
  wait_for_screen()
  expect sent(tab)
    == ["A line in Bluebell Ride", "A friend’s line", straight, "It’s in your line book."]
  expect watched_path(tab, sent_button("Watch")) == paths[0]
  open_link(tab, texts[1])
  expect "{sent(tab)[1]}: {sent(tab)[2]}" == pips
  expect watched_path(tab, sent_button("Watch")) == paths[1]

  for text in texts { open_link(tab, text) }
  tab.click(sent_button("Line book"))
  expect book(tab) == ["0 of 2 flown", pips, "A friend’s line: {straight}"]
  tab.click(button(1, "Remove"))
  reload(tab)
  expect tab.count(css("dialog")) == 0 and tab.address() == "/"
  expect read_book(tab) == ["0 of 1 flown", "A friend’s line: {straight}"]
}

test "a bad link opens the menu with a notice, and changes nothing" {
  set_time_limit(240s)
  tab = open_with(facing_pips_line(1))
  tab.store(:local, "trophies", `{"woods":["amber_hollow"]}`)
  shelve(tab, pips_line(), 1)
  contest = tab.stored(:local, "contest")
  for text in bad_texts() + ["%", "%ff.é"] {
    open_link(tab, text)
    expect tab.is_visible(refusal) and tab.is_visible("Carry on the contest")
    expect tab.count(css("dialog")) == 0
    reload(tab)
    expect not tab.is_visible(refusal)
  }

  fresh = open_game(address: "/#{bad_texts()[0]}")
  expect becomes_true(1s, () => fresh.is_visible(refusal))
  expect read_book(tab) == ["0 of 1 flown", pips] and tab.stored(:local, "contest") == contest
  expect tab.stored(:local, "trophies") == `{"woods":["amber_hollow"]}`
}

test "in a contest's own tab, a link costs nothing on the perch, and a letter in midair" {
  set_time_limit(240s)
  has_leapt = each(false, true)
  tab = open_with(facing_pips_line(1))
  (shown, lines) = (everything_shown(tab), used_lines(tab))
  if has_leapt {
    tab.click("Leap")
    wait(1s)
  }

  contest = tab.stored(:local, "contest")
  open_link(tab, rivals_lines(:moth_wood, 1)[0].write())
  expect sent(tab)[..2] == ["A line in Moth Wood", "Wisp’s line"]
  tab.click(sent_button("Fly"))
  crash(tab)
  leave(tab)
  tab.click(sent_button("Menu"))
  expect tab.stored(:local, "contest") == contest
  tab.click("Carry on the contest")
  if has_leapt {
    wait_for_result(tab)
    expect prompt(tab)[0] == "You missed, and took the H" and letters(tab)[0] == "TH"
  } else {
    expect everything_shown(tab) == shown and used_lines(tab) == lines and letters(tab)[0] == "T"
  }
}

test "a link ends a contest that couldn't be saved, and the next such contest says so too" {
  set_time_limit(120s)
  tab = open_game()
  tab.set_storage_full(true)
  for _ in 0..2 {
    tab.click("Start the contest")
    expect tab.is_visible("This browser won’t save the contest, so a reload would end it.")
    open_link(tab, "cut")
    wait(11s)
    expect tab.count(css(".toast")) == 0 and not tab.is_visible("Carry on the contest")
  }
}

test "a link withdraws the question about giving up the kept contest" {
  tab = open_with(facing_pips_line(1))
  reload(tab)
  tab.click("Start the contest")
  expect tab.is_visible("Start a new one")
  open_link(tab, pips_line().write())
  expect not tab.is_visible("Start a new one") and sent(tab)[1] == "Pip’s line"
}

test "a link's line can be watched and flown, even if a book that's all stars has no room" {
  set_time_limit(240s)
  feats = rivals_lines(:moth_wood, 51)
  tab = open_game()
  for i, feat in feats[1..] { shelve(tab, feat, i + 1, is_starred: true) }
  open_link(tab, feats[0].write())
  expect tab.is_visible("Moth Wood’s line book is full of starred lines, so new ones stay out.")
  expect not sent(tab).has("It’s in your line book.")
  wait(11s)
  path = watched_path(tab, sent_button("Watch"))
  tab.click(sent_button("Fly"))
  expect prompt(tab)[0] == "Match Wisp’s line" and tab.attribute(css(".guide"), "points") == path
  tab.click("Back to the link")
  tab.click(sent_button("Line book"))
  expect tab.count(css(".entry")) == 50 and tab.stored_file("lines/{feats[0].name()}") is none
}

// This leaves the pause dialog open.
fn way_out(tab: BrowserTab) -> List<Text> {
  tab.click("Pause")
  tab.texts(css("dialog .row button:not(.primary)"))
}

test "a miss at a link's line can be kept, and practice afterward has no line to match" {
  set_time_limit(120s)
  tab = open_game()
  open_link(tab, pips_line().write())
  tab.click(sent_button("Fly"))

  // There's no cue to flare, since the oak isn't this line's landing.
  tab.click("Leap")
  expect becomes_true(15s, () => tab.texts(css(".cue")) == ["Mind the oak!"])
  tab.key_down("up")
  wait_for_result(tab)
  tab.key_up("up")
  expect prompt(tab) == ["Missed!", "Passed too far from the aspen."]
  expect tab.texts(css(".prompt button")) == ["Keep this line", "Back to the link", "Fly again"]
  tab.click("Keep this line")
  tab.click("Back to the link")
  expect sent(tab)[1] == "Pip’s line"
  tab.press("escape")
  expect tab.count(css("dialog")) == 0 and tab.count(css(".menu")) == 1

  wait_out_double_press()
  tab.click("Practice")
  expect prompt(tab)[0] == "Practice" and tab.count(css(".line li")) == 0
  expect way_out(tab) == ["Leave practice"]
  tab.click("Leave practice")
  wait_out_double_press()
  open_book(tab)
  expect book(tab) == ["1 of 2 flown", "*+Your line: {straight}", pips]
  expect not tab.is_focused(button(2, "Fly"))
}

test "Fly and Watch lead back to the link, until the player goes on to the book" {
  set_time_limit(120s)
  tab = open_game()
  open_link(tab, pips_line().write())
  tab.click(sent_button("Fly"))
  tab.click("Leap")
  wait(1s)
  expect way_out(tab) == ["Back to the link"]
  tab.click(css("dialog button", text: "Back to the link"))
  expect sent(tab)[..2] == ["A line in Bluebell Ride", "Pip’s line"]

  wait_out_double_press()
  tab.click(sent_button("Line book"))
  expect tab.is_focused(button(1, "Fly"))
  wait_out_double_press()
  tab.click(button(1, "Watch"))
  expect way_out(tab) == ["Back to the book"]
  tab.click("Carry on")
  wait_for_result(tab)
  expect tab.texts(css(".prompt button")) == ["Watch again", "Back to the book"]
  tab.click("Back to the book")
  expect book(tab) == ["0 of 1 flown", pips] and sent(tab).is_empty()
}

data NoClipboard {}

NoClipboard is Copier {
  fn write(self, _text: Str) -> Copier.write { :ok(false) }
}

test "a link that can't be copied is shown to be selected" with Copier = NoClipboard {} {
  tab = open_game()
  shelve(tab, pips_line(), 1)
  open_book(tab)
  tab.click(button(1, "Copy link"))
  expect tab.value(css(".entry input")).ends_with("/#{pips_line().write()}")
  expect tab.is_focused(css(".entry input")) and not tab.is_visible("Link copied.")
}
