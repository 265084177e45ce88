import test_tabs { css }
import ../support/playing {
  fly_again, hold_until_it_repeats, land_on_oak, open_game, open_practice, prompt, wait_for_result,
}
import ../support/reading { open_link, sent_button }
import ../support/sample_lines { pips_line }

test "Space does what Enter does, on each button of a result's card" with test_tabs {
  set_time_limit(120s)
  tab = open_practice()
  land_on_oak(tab)
  expect tab.texts(css(".prompt button")) == ["Keep this line", "Match this line", "Fly again"]
  for key in ["enter", "space"] {
    tab.press_in("Keep this line", key)
    expect tab.is_focused("Kept") and prompt(tab)[0] == "Landed!"
    fly_again(tab)
    land_on_oak(tab)
  }

  for label in ["Match this line", "Fly again"] {
    var prompts = List<List<Text>>()
    for key in ["enter", "space"] {
      if tab.is_visible("Leap") { land_on_oak(tab) }
      tab.press_in(label, key)
      prompts.push(prompt(tab))
      expect tab.is_visible("Leap")
    }

    expect prompts[1] == prompts[0]
  }
}

test "a Space that's held on a card's button doesn't go on to press the next" with test_tabs {
  set_time_limit(120s)
  tab = open_game()
  open_link(tab, pips_line().write())
  tab.click(sent_button("Fly"))
  tab.focus("Back to the link")
  hold_until_it_repeats(tab, "space")
  expect tab.is_focused(sent_button("Watch"))

  // Nor does one that was pressed elsewhere press the button that the focus moves to.
  tab.press("space")
  tab.key_down("space")
  wait_for_result(tab)
  tab.focus("Watch again")
  tab.key_repeat("space")
  tab.key_up("space")
  expect prompt(tab)[0] == "That was Pip’s line"
}
