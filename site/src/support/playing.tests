// Steps for the page tests, which play as a person would: by watching the page and pressing keys.
import random
import test_tabs { BrowserTab, becomes_true, css, open_blank_tab, wait }
import ../play/luck { Luck }
import ../rivals/pilot { Slips }

pub data SameLuck { always: Int }

pub SameLuck is Luck {
  fn seed(self) -> Int { @always }
}

// With this seed, Pip and Bramble both leave the flare so late that they miss every line. The
// player sets the first line, and so then wins whatever the rivals think up.
pub fn fumbling_seed() -> Int {
  for seed in 0..1_000_000 {
    var rng = random.new(seed)
    if Slips.draw(:pip, edit rng).flare < -4.5 { return seed }
  }

  panic("no seed makes a rival that late")
}

// A small window and few frames keep the tests quick.
pub fn open_game(has_touch: Bool = false, address: Str = "/", browser: Str = "tab") -> BrowserTab {
  tab = open_blank_tab(browser: browser)
  if has_touch { tab.add_touch_screen() }
  tab.resize(480, 640)
  tab.visit(address)
  tab.set_frame_rate(10)
  tab
}

// When a press puts another button in its place, the page ignores presses there for half a second,
// since they could be the rest of a double press.
pub fn wait_out_double_press() { wait(600ms) }

// Gives a new screen time to read its book, finish opening, and be painted. This outlasts a double
// press too.
pub fn wait_for_screen() { wait(600ms) }

pub fn hold_until_it_repeats(tab: BrowserTab, key: Str) {
  tab.key_down(key)
  wait(600ms)
  tab.key_repeat(key)
  tab.key_up(key)
}

pub fn reload(tab: BrowserTab) {
  tab.reload()
  tab.set_frame_rate(10)
}

pub fn reload_and_carry_on(tab: BrowserTab) {
  reload(tab)
  tab.click("Carry on the contest")
  wait_out_double_press()
}

pub fn open_practice(has_touch: Bool = false) -> BrowserTab {
  tab = open_game(has_touch: has_touch)
  tab.click("Practice")
  tab
}

pub fn prompt(tab: BrowserTab) -> List<Text> { tab.texts(css(".prompt h2, .prompt p")) }

pub fn gauges(tab: BrowserTab) -> List<Text> { tab.texts(css(".gauges dd")) }

// Where the map has the squirrel, and which way it points.
pub fn flyer(tab: BrowserTab) -> Text {
  tab.attribute(css(".flyer"), "transform") else panic("the flyer has no place")
}

pub fn letters(tab: BrowserTab) -> List<Text> {
  List.filled_by(tab.count(css(".scores li")), i => {
    tab.texts(css(".scores li:nth-child({i + 1}) .taken")).join("")
  })
}

// What the pause dialog lists.
pub fn used_lines(tab: BrowserTab) -> List<Text> {
  tab.click("Pause")
  lines = tab.texts(css(".used li"))
  tab.click("Carry on")
  lines
}

pub fn wait_for_cue(tab: BrowserTab, tree: Str) {
  expect becomes_true(15s, () => tab.texts(css(".cue")) == ["Flare to land on the {tree}!"])
}

pub fn wait_for_result(tab: BrowserTab) {
  expect becomes_true(20s, () => tab.count(css(".prompt")) == 1)
}

// Leaps straight ahead, and flares when the page says to.
pub fn land_on_oak(tab: BrowserTab) {
  tab.click("Leap")
  wait(6s)
  wait_for_cue(tab, "oak")
  tab.key_down("up")
  wait_for_result(tab)
  tab.key_up("up")
}

// Leaps, and dives into the ground.
pub fn crash(tab: BrowserTab) {
  tab.click("Leap")
  tab.key_down("down")
  wait_for_result(tab)
  tab.key_up("down")
}

pub fn fly_again(tab: BrowserTab) {
  tab.click("Fly again")
  wait_out_double_press()
}

// Goes on from a result's card, and skips each rival's flight, until the player is on the perch.
pub fn skip_to_player(tab: BrowserTab) {
  tab.press("space")
  while not tab.is_visible("Leap") {
    tab.press("space")
    wait_for_result(tab)
    tab.press("space")
  }

  wait_out_double_press()
}

// Attempts a challenge with the keys alone, by following the dotted path on the map.
pub fn follow_map(tab: BrowserTab) {
  path = numbers(tab.attribute(css(".guide"), "points") else "")
    .chunks(2)
    .map(pair => (pair[0], pair[1]))
  fly_along(tab, path)
}

// Steers for each (x, z) in turn, and flares near the last one if the page says to.
pub fn fly_along(tab: BrowserTab, path: [(F64, F64)]) {
  tab.click("Leap")
  var held: Text? = none
  while tab.count(css(".prompt")) == 0 {
    key = key_to_hold(tab, path)
    if key != held {
      if held is some(last) { tab.key_up(last) }
      if key is some(next) { tab.key_down(next) }
      held = key
    }

    wait(100ms)
  }

  if held is some(last) { tab.key_up(last) }
}

fn key_to_hold(tab: BrowserTab, path: [(F64, F64)]) -> Text? {
  [x, z, leftward] = numbers(flyer(tab)) else return none
  end = try path.last()
  if end.1 - z < 6.0 and tab.count(css(".cue.welcome")) == 1 { return "up" }

  (next_x, next_z) = path.first_where(((_, ahead)) => ahead > z + 8.0) else (end.0, end.1 + 1.5)
  turn = (next_x - x).atan2(next_z - z).to_degrees() + leftward
  if turn > 4.0 { "right" } else if turn < -4.0 { "left" } else { none }
}

fn numbers(text: Str) -> List<F64> {
  text
    .replace(",", " ")
    .replace("(", " ")
    .replace(")", " ")
    .words()
    .list()
    .filter_map(word => word.to_float())
}
