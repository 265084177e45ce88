import test_tabs { css }
import ../support/playing { open_game }
import ../support/resuming { facing_pips_line, open_with }

with test_tabs

test "the pause dialog's buttons stay in view, however many lines it lists" {
  tab = open_with(facing_pips_line(3))
  tab.resize(640, 320)
  tab.click("Pause")
  (frame, button) = (tab.bounding_box(css("dialog")), tab.bounding_box("Carry on"))
  expect tab.count(css(".used li")) == 4
  expect frame.y <= button.y and button.y + button.height <= frame.y + frame.height
}

test "the sound button doesn't cover Conker's score on a narrow phone" {
  tab = open_game()
  tab.resize(320, 640)
  tab.click("Moth Wood")
  tab.click("Start the contest")
  expect not tab.bounding_box("Sound").overlaps(tab.bounding_box(css(".scores li:last-child")))
}
