import test_tabs { BrowserTab, becomes_true, css, wait }
import ../play/luck { Luck }
import ../support/playing {
  SameLuck, crash, fly_along, land_on_oak, letters, open_game, prompt, skip_to_player, used_lines,
  wait_for_result,
}
import ../support/sentences { straight }

with test_tabs, Luck = SameLuck { always: 1 }

const refusal = "You’ve set that line already: {straight.lower_ascii()}"

// The player sets the straight line, and misses the rivals' lines, until it's their turn to set.
fn open_second_round() -> BrowserTab {
  tab = open_game()
  tab.click("Start the contest")
  expect used_lines(tab).is_empty()
  land_on_oak(tab)
  skip_to_player(tab)
  while prompt(tab)[0] != "Set a line" {
    crash(tab)
    skip_to_player(tab)
  }

  tab
}

fn repeat_straight_line(tab: BrowserTab) {
  tab.click("Leap")
  wait(6s)
  expect becomes_true(5s, () => tab.count(css(".cue")) == 1)
  expect tab.texts(css(".cue")) == ["That line has been set!"]
  expect tab.count(css(".cue.welcome")) == 0
  tab.key_down("up")
  wait_for_result(tab)
  tab.key_up("up")
}

test "a setter who repeats a line is warned, gets one more try, and then loses the turn" {
  set_time_limit(240s)
  tab = open_second_round()
  (before, lines) = (letters(tab), used_lines(tab))
  expect lines[0] == "You: {straight}"
  expect lines.map(line => line.cut(':').0[..]) == ["You", "Pip", "Bramble"]

  repeat_straight_line(tab)
  expect prompt(tab) == ["Not new, so one more try", refusal] and letters(tab) == before
  expect tab.texts(css(".line .missed .words")) == ["onto the oak"]
  skip_to_player(tab)
  expect prompt(tab)[0] == "One more try to set a line"

  repeat_straight_line(tab)
  expect prompt(tab) == ["You lost the turn", refusal] and letters(tab) == before
  expect used_lines(tab) == lines
  tab.click("Pip’s turn")
  expect tab.is_visible("Pip is setting a line")
}

test "the other side of the birch is a new line, and a new contest starts with none used" {
  set_time_limit(240s)
  tab = open_second_round()
  repeat_straight_line(tab)
  skip_to_player(tab)
  fly_along(tab, [(5.0, 25.0), (1.5, 42.0), (0.0, 60.0)])
  expect prompt(tab)
    == ["You set a line", "Right of the birch, under the beech bough and onto the oak."]
  tab.click("Pip’s turn")
  expect tab.is_visible("Pip is attempting your line")

  tab.click("Pause")
  tab.click("Give up the contest")
  tab.click("Start the contest")
  expect used_lines(tab).is_empty()
  land_on_oak(tab)
  expect prompt(tab)[0] == "You set a line"
}
