import test_tabs { BrowserTab, css, wait }
import ../support/flying { round_the_birch }
import ../support/playing {
  SameLuck, crash, fly_again, follow_map, land_on_oak, letters, open_game, prompt, reload,
  reload_and_carry_on, skip_to_player, wait_for_result, wait_out_double_press,
}
import ../support/reading { book, button, leave, open_book, read_book, shelve }
import ../support/sample_lines { feat_of, rivals_lines, straight_line, wide_of_the_birch }
import ../support/sentences { pips, straight }
import ./commentary { capitalized, feat_title }
import ./luck { Luck }

// With this seed, Pip's first line is the one onto the maple.
with test_tabs, Luck = SameLuck { always: 0 }

test "each line of a contest goes in as it's set, and Pip's is only ticked by matching it" {
  set_time_limit(240s)
  tab = open_game()
  tab.click("Start the contest")
  land_on_oak(tab)
  expect not tab.is_visible("Keep this line")
  skip_to_player(tab)
  path = tab.attribute(css(".guide"), "points")
  crash(tab)
  leave(tab)
  open_book(tab)
  unflown: List<Text> = ["1 of 2 flown", pips, "+Your line: {straight}"]
  expect book(tab) == unflown

  tab.click(button(1, "Watch"))
  expect tab.is_visible("Watching Pip’s line")
  wait_for_result(tab)
  expect prompt(tab) == ["That was Pip’s line", pips.cut_text(": ").1 else ""]
  expect path is not none and tab.attribute(css(".track"), "points") == path
  tab.click("Back to the book")
  expect book(tab) == unflown and tab.is_focused(button(1, "Fly"))

  tab.click(button(1, "Fly"))
  expect prompt(tab)[0] == "Match Pip’s line" and tab.count(css(".curtain")) == 2
  crash(tab)
  tab.click("Back to the book")
  expect book(tab) == unflown

  // Flying again is against the same line.
  tab.click(button(1, "Fly"))
  crash(tab)
  fly_again(tab)
  follow_map(tab)
  expect prompt(tab)[0] == "Matched!" and tab.is_visible("Keep this line")
  leave(tab)
  expect book(tab) == ["2 of 2 flown", "+{pips}", "+Your line: {straight}"]
}

test "setting a known line ticks those that it matches, unless the page is reloaded in midair" {
  set_time_limit(120s)
  tab = open_game()
  for i, feat in [feat_of(round_the_birch(:pip)), wide_of_the_birch(), straight_line(:bramble)] {
    shelve(tab, feat, i + 1)
  }

  entries: List<Text> = [
    "Bramble’s line: {straight}",
    "Pip’s line: Under the beech bough and onto the oak.",
    "Pip’s line: Right of the birch, under the beech bough and onto the oak.",
  ]

  tab.click("Start the contest")
  tab.click("Leap")
  wait(6s)
  reload_and_carry_on(tab)
  wait_for_result(tab)
  reload(tab)
  expect read_book(tab) == ["0 of 3 flown"] + entries

  reload_and_carry_on(tab)
  land_on_oak(tab)
  expect prompt(tab)[0] == "You set a line"
  reload(tab)
  expect read_book(tab) == ["2 of 3 flown", "+{entries[0]}", "+{entries[1]}", entries[2]]
}

fn shown(feat: Feat) -> Text { "{feat_title(feat)}: {capitalized(feat.line().words())}." }

// The player loses the first turn in Moth Wood, and Wisp sets a line.
fn let_wisp_set(tab: BrowserTab) {
  tab.click("Moth Wood")
  tab.click("Start the contest")
  for _ in 0..2 {
    crash(tab)
    tab.press("space")
    wait_out_double_press()
  }

  tab.click("Skip")
  wait_for_result(tab)
  expect prompt(tab)[0] == "Wisp set a line"
}

test "a full book loses its oldest line without a star to Wisp's" {
  set_time_limit(120s)
  lines = rivals_lines(:moth_wood, 51)
  (wisps, feats) = (lines[0], lines[1..])
  tab = open_game()
  for i, feat in feats { shelve(tab, feat, i + 1, is_starred: i == 0) }
  let_wisp_set(tab)
  reload(tab)
  tab.click("Moth Wood")
  expect read_book(tab)
    == ["0 of 50 flown", shown(wisps)] + feats[2..].reversed().map(shown) + ["*{shown(feats[0])}"]
  expect tab.stored_file("lines/{feats[1].name()}") is none
}

test "a book that's all stars takes no more, which the player is told once in each contest" {
  set_time_limit(240s)
  notice = "Moth Wood’s line book is full of starred lines, so new ones stay out."

  // The first lines that the rivals think of are left out, so that those in the contest are new.
  feats = rivals_lines(:moth_wood, 90)[40..]
  tab = open_game()
  for i, feat in feats { shelve(tab, feat, i + 1, is_starred: true) }
  let_wisp_set(tab)
  expect tab.is_visible(notice)

  // Old Sorrel and Conker set lines too, before and after a reload.
  wait(11s)
  for setter in ["Old Sorrel", "Conker"] {
    skip_to_player(tab)
    crash(tab)
    while prompt(tab)[0] != "{setter} set a line" {
      tab.press("space")
      tab.press("space")
      wait_for_result(tab)
    }

    expect not feats.any(feat => shown(feat).ends_with(": {prompt(tab)[1]}"))
    expect tab.count(css(".toast")) == 0
    before = letters(tab)
    reload_and_carry_on(tab)
    expect letters(tab) == before
    if not tab.is_visible("Leap") { tab.press("space") }
    wait_for_result(tab)
  }

  leave(tab)
  expect read_book(tab) == ["0 of 50 flown"] + feats.reversed().map(feat => "*{shown(feat)}")
  let_wisp_set(tab)
  expect tab.is_visible(notice)
}

test "a book that's all stars refuses Keep this line, and says so at each press" {
  set_time_limit(120s)
  tab = open_game()
  feats = rivals_lines(:bluebell_ride, 51).filter(it => it.line() != straight_line(:you).line())
  for i, feat in feats[..50] { shelve(tab, feat, i + 1, is_starred: true) }
  tab.click("Practice")
  land_on_oak(tab)
  for _ in 0..2 {
    tab.click("Keep this line")
    expect tab.is_visible(
      "Bluebell Ride’s line book is full of starred lines, so new ones stay out."
    )
    wait(11s)
    expect tab.count(css(".toast")) == 0
  }

  expect not tab.is_visible("Kept")
  expect tab.stored_file("lines/{straight_line(:you).name()}") is none
}
