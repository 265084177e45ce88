import test_tabs { css }
import ../support/playing { fly_again, land_on_oak, open_practice, prompt }

test "Space does what Enter does, on each button of a result's card" with test_tabs {
  set_time_limit(120s)
  tab = open_practice()
  land_on_oak(tab)
  expect tab.texts(css(".prompt button")) == ["Keep this line", "Match this line", "Fly again"]
  for key in ["enter", "space"] {
    tab.press_in("Keep this line", key)
    expect tab.is_focused("Kept") and prompt(tab)[0] == "Landed!"
    fly_again(tab)
    land_on_oak(tab)
  }

  for label in ["Match this line", "Fly again"] {
    var prompts = List<List<Text>>()
    for key in ["enter", "space"] {
      if tab.is_visible("Leap") { land_on_oak(tab) }
      tab.press_in(label, key)
      prompts.push(prompt(tab))
      expect tab.is_visible("Leap")
    }

    expect prompts[1] == prompts[0]
  }
}
