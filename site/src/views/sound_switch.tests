import test_tabs { wait }
import ../support/playing { open_practice }

test "the sound stays off after a reload, and the space bar doesn't switch it back" with test_tabs {
  tab = open_practice()
  expect tab.attribute("Sound", "aria-pressed") == "true"
  tab.click("Sound")
  tab.press("space")
  wait(300ms)
  expect tab.attribute("Sound", "aria-pressed") == "false" and not tab.is_visible("Leap")
  tab.reload()
  tab.click("Practice")
  expect tab.attribute("Sound", "aria-pressed") == "false"
}
