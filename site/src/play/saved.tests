// The kept contest: reloads, damaged saves, a browser that won't save, and two tabs.
import test_tabs { css, wait }
import ../rules/contest { Contest }
import ../support/flying { coast }
import ../support/playing {
  SameLuck, crash, fumbling_seed, land_on_oak, letters, open_game, prompt, reload,
  reload_and_carry_on, used_lines, wait_for_result,
}
import ../support/resuming { daring_flight, everything_shown, facing_pips_line, open_with }
import ../support/sentences { straight }
import ./kept { Kept }
import ./luck { Luck }

with test_tabs

const carry_on = "Carry on the contest"
const interrupted = "The page was reloaded or closed in midair, so that flight didn’t land."

test "a reload on the perch costs nothing, and practice leaves the contest alone" {
  set_time_limit(120s)
  tab = open_with(facing_pips_line(1))
  (shown, lines) = (everything_shown(tab), used_lines(tab))
  expect prompt(tab)[0] == "Match Pip’s line" and letters(tab) == ["T", "T", "T"]
  expect tab.count(css(".curtain")) == 2 and tab.count(css(".guide")) == 1
  expect lines.size == 2
  expect lines[1] == "Pip: {straight}"

  reload(tab)
  expect tab.is_focused(carry_on)
  tab.click("Moth Wood")
  tab.click("Practice")
  crash(tab)
  tab.click("Pause")
  tab.click("Leave practice")
  expect tab.texts(css(".start .primary small")) == ["in Bluebell Ride"]
  tab.click(carry_on)
  expect everything_shown(tab) == shown and used_lines(tab) == lines
  land_on_oak(tab)
  expect prompt(tab)[0] == "You matched it!" and letters(tab)[0] == "T"
}

test "a reload in midair is a miss, even while paused, and a second one adds no letter" {
  set_time_limit(120s)
  tab = open_with(facing_pips_line(1))
  tab.click("Leap")
  wait(1s)
  if each(false, true) { tab.click("Pause") }
  reload_and_carry_on(tab)
  wait_for_result(tab)
  expect prompt(tab) == ["You missed, and took the H", interrupted]
  expect letters(tab) == ["TH", "T", "T"] and tab.is_visible("Bramble’s turn")

  reload_and_carry_on(tab)
  expect letters(tab) == ["TH", "T", "T"] and tab.is_visible("Bramble is setting a line")
}

test "a reload in midair can lose the contest, which is then no longer offered" {
  set_time_limit(120s)
  tab = open_with(facing_pips_line(3))
  tab.click("Leap")
  reload_and_carry_on(tab)
  wait_for_result(tab)
  expect prompt(tab) == ["THUD! You’re out", interrupted]
  tab.click("See the standings")
  expect tab.is_visible("Outflown, this time")
  tab.click("Choose a wood")
  expect not tab.is_visible(carry_on) and tab.stored(:local, "contest") is none
}

test "a reload in midair uses up a try at setting" {
  set_time_limit(120s)
  tab = open_game()
  tab.click("Start the contest")
  tab.click("Leap")
  wait(1s)
  reload_and_carry_on(tab)
  wait_for_result(tab)
  expect prompt(tab) == ["No landing, so one more try", interrupted]
  reload_and_carry_on(tab)
  expect prompt(tab)[0] == "One more try to set a line" and letters(tab) == ["", "", ""]
}

test "a rival's flight comes out the same after a reload, and isn't judged again" {
  set_time_limit(120s)
  tab = open_game()
  tab.click("Start the contest")
  land_on_oak(tab)
  tab.click("Pip’s turn")
  wait(3s)
  in_the_air = tab.stored(:local, "contest")
  wait_for_result(tab)
  (shown, taken) = (everything_shown(tab), letters(tab))

  // This is what a reload would have found while Pip was in the air.
  tab.store(:local, "contest", in_the_air)
  reload_and_carry_on(tab)
  expect tab.is_visible("Pip is attempting your line")
  wait(2s)
  reload_and_carry_on(tab)
  wait_for_result(tab)
  expect everything_shown(tab) == shown

  reload_and_carry_on(tab)
  expect tab.is_visible("Bramble is attempting your line") and letters(tab) == taken
}

// The player sets new lines and the rivals miss them, until the flyer is one miss from this many
// letters.
fn before_letter(rival: Int, taken: Int) -> Contest {
  var contest = Contest(:bluebell_ride, [:pip, :bramble])
  while contest.challenge is none
      or contest.flyer != rival
      or contest.entrants[rival].letters < taken - 1 {
    flyer = contest.up_next()
    _ = contest.judge(if flyer == :you { daring_flight(contest) } else { coast(flyer) })
  }

  contest
}

test "a reload on the card that gives Pip the T leaves just the T"
    with Luck = SameLuck { always: fumbling_seed() } {
  set_time_limit(120s)
  tab = open_with(before_letter(1, 1))
  tab.click("Skip")
  wait_for_result(tab)
  expect prompt(tab)[0] == "Pip missed, and took the T"
  reload_and_carry_on(tab)
  expect letters(tab) == ["", "T", ""] and tab.is_visible("Bramble is attempting your line")
}

test "a reload on the card that wins leaves the trophy, and no contest"
    with Luck = SameLuck { always: fumbling_seed() } {
  set_time_limit(120s)
  tab = open_with(before_letter(2, 4))
  tab.click("Skip")
  wait_for_result(tab)
  expect prompt(tab)[0] == "THUD! Bramble is out"
  reload(tab)
  expect tab.is_visible("Bluebell Ride, won") and not tab.is_visible(carry_on)
}

test "a damaged contest is dropped with a notice, and the trophies and the sound are untouched" {
  set_time_limit(120s)
  tab = open_game()
  tab.store(:local, "trophies", `{"woods":["amber_hollow"]}`)
  tab.store(:local, "sound", "false")
  text = Kept(facing_pips_line(1), :not_begun).write()
  edited = text.replace(`"landing":"oak"},"setter":"pip"`, `"landing":"elm"},"setter":"pip"`)
  tab.store(:local, "contest", each(text[..text.size / 2], edited[..]), is_heard: false)
  reload(tab)
  expect tab.is_visible("The unfinished contest was damaged, and has been dropped.")
  expect not tab.is_visible(carry_on) and tab.is_visible("Amber Hollow, won")

  reload(tab)
  expect tab.count(css(".toast")) == 0
  tab.click("Start the contest")
  expect prompt(tab)[0] == "Set a line" and tab.attribute("Sound", "aria-pressed") == "false"
}

test "if the browser won't save, play goes on, and no older save is left to go back to" {
  set_time_limit(120s)
  tab = open_with(facing_pips_line(1))
  expect tab.count(css(".toast")) == 0
  tab.set_storage_full(true)
  crash(tab)
  expect tab.count(css(".toast")) == 1
  expect tab.is_visible("This browser won’t save the contest, so a reload would end it.")
  expect prompt(tab)[0] == "You missed, and took the H" and tab.stored(:local, "contest") is none

  tab.set_storage_full(false)
  tab.click("Bramble’s turn")
  reload_and_carry_on(tab)
  expect letters(tab)[0] == "TH"
}

test "each contest that can't be saved says so" {
  set_time_limit(120s)
  tab = open_game()
  tab.set_storage_full(true)
  for _ in 0..2 {
    tab.click("Start the contest")
    expect tab.count(css(".toast")) == 1
    wait(11s)
    expect tab.count(css(".toast")) == 0
    tab.click("Pause")
    tab.click("Give up the contest")
  }
}

test "with two tabs open, the later save stands" {
  set_time_limit(120s)
  (first, second) = (open_game(), open_game())
  first.click("Start the contest")
  expect second.texts(css(".start .primary small")) == ["in Bluebell Ride"]
  second.click("Moth Wood")
  second.click("Start the contest")
  second.click("Start a new one")
  first.click("Leap")
  wait(1s)
  first.close()
  reload_and_carry_on(second)
  wait_for_result(second)
  expect letters(second).size == 3
    and prompt(second) == ["No landing, so one more try", interrupted]
}

test "no number in a kept contest is too wild to drop, or else to play" {
  set_time_limit(120s)
  tab = open_game()
  text = Kept(before_letter(1, 1), :begun(7)).write()
  for (from, to, is_playable) in [
    (`"begun":7`, `"begun":-7`, true),
    (`"begun":7`, `"begun":9223372036854775807`, true),
    (`"begun":7`, `"begun":99999999999999999999999`, false),
    (`"flyer":1`, `"flyer":9223372036854775807`, false),
    (`"lines_matched":0`, `"lines_matched":9223372036854775807`, false),
    (`"pitch":1}`, `"pitch":-1e999}`, false),
  ] {
    expect text.contains(from)
    tab.store(:local, "contest", text.replace(from, to), is_heard: false)
    reload(tab)
    expect (to, tab.is_visible(carry_on), tab.count(css(".toast")) == 0)
      == (to, is_playable, is_playable)
    if is_playable {
      tab.click(carry_on)
      tab.click("Skip")
      wait_for_result(tab)
    }
  }
}
