import test_tabs { css }
import ../support/playing { open_game }

test "dismissing a notice over a dialog leaves the focus on no button" with test_tabs {
  tab = open_game()
  tab.set_storage_full(true)
  tab.click("Start the contest")
  tab.click("Pause")
  tab.click("Dismiss")
  tab.press("space")
  expect tab.is_visible("Paused") and tab.is_focused(css("dialog"))
}
