import test_tabs { BrowserTab, css, wait }
import ../support/playing {
  hold_until_it_repeats, open_game, open_practice, prompt, wait_for_cue, wait_for_result,
}
import ../support/sentences { straight }

with test_tabs

test "a space bar that's held from the leap doesn't flare, or dismiss the result" {
  set_time_limit(120s)
  tab = open_practice()
  tab.key_down("space")
  wait(1s)
  tab.key_repeat("space")
  wait_for_cue(tab, "oak")
  tab.key_up("space")
  tab.key_down("space")
  wait_for_result(tab)
  tab.key_repeat("space")
  tab.key_up("space")
  expect prompt(tab) == ["Landed!", straight]
  tab.press("space")
  expect tab.is_visible("Leap")
}

test "an Escape that's held down stays paused" {
  tab = open_practice()
  tab.click("Leap")
  hold_until_it_repeats(tab, "escape")
  expect tab.is_visible("Paused")
}

type Scene = menu | perch | air | paused | result

// The headings that show once a key has been pressed, has repeated, and has been let go. This
// starts and ends at the menu.
fn headings_after(tab: BrowserTab, scene: Scene, key: Str, repeats: Int) -> List<Text> {
  if scene != :menu { tab.click("Practice") }
  if scene is :air | :paused | :result { tab.click("Leap") }
  if scene == :paused { tab.click("Pause") }
  if scene == :result {
    tab.key_down("down")
    wait_for_result(tab)
    tab.key_up("down")
  }

  tab.key_down(key)
  wait(500ms)
  for _ in 0..repeats { tab.key_repeat(key) }
  tab.key_up(key)
  headings = tab.texts(css("h1, h2"))
  if tab.count(css(".menu")) == 0 {
    if not tab.is_visible("Paused") { tab.click("Pause") }
    tab.click(css("dialog button:not(.primary)"))
  }

  headings
}

test "a key that's held down does just what one press does" {
  set_time_limit(5m)
  tab = open_game()
  tab.resize(320, 480)
  for scene in Scene.all {
    for key in ["space", "enter", "escape", "p"] {
      once = headings_after(tab, scene, key, 0)
      expect (scene, key, headings_after(tab, scene, key, 1)) == (scene, key, once)
    }
  }
}
