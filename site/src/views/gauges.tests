import test_tabs { becomes_true, css }
import ../support/playing { open_practice, prompt, wait_for_result }

with test_tabs

test "a warning shows before the ground or the thicket ends a flight" {
  set_time_limit(120s)
  (key, warning, ending) = each(
    ("down", "Running out of height!", "Ran out of height, and came down in the ferns."),
    ("left", "Turn back from the thicket!", "Strayed into the thicket."),
  )

  tab = open_practice()
  tab.click("Leap")
  tab.key_down(key)
  expect becomes_true(15s, () => tab.texts(css(".cue")) == [warning])
  wait_for_result(tab)
  expect prompt(tab) == ["Thud!", ending]
}
