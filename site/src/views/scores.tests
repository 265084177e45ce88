import test_tabs { BrowserTab, css }
import ../play/luck { Luck }
import ../rules/wood { Wood }
import ../support/playing {
  SameLuck, fly_along, follow_map, fumbling_seed, hold_until_it_repeats, land_on_oak, letters,
  open_game, prompt, wait_for_result, wait_out_double_press,
}
import ../support/sentences { straight }

with test_tabs

fn go_on(tab: BrowserTab) { tab.press("space") }

test "the player's line goes to each rival in turn, and then a rival sets one" {
  set_time_limit(120s)
  tab = open_game()
  tab.click("Start the contest")
  land_on_oak(tab)
  expect prompt(tab) == ["You set a line", straight]
  expect not tab.is_visible("Match this line")

  for i, name in ["Pip", "Bramble"] {
    expect tab.is_visible("{name}’s turn")
    go_on(tab)
    expect tab.is_visible("{name} is attempting your line")
    expect tab.texts(css("[aria-current=true] b")) == [name]
    go_on(tab)
    wait_for_result(tab)
    is_ticked = tab.count(css(".line .made")) == 3
    expect (prompt(tab)[0], letters(tab)[i + 1])
      == if is_ticked { ("{name} matched it!", "") } else { ("{name} missed, and took the T", "T") }
  }

  go_on(tab)
  expect tab.is_visible("Pip is setting a line") and tab.count(css(".line li")) == 0
}

test "a player who never lands spells THUD a letter at a time, and can play again" {
  set_time_limit(240s)
  tab = open_game()
  tab.click("Start the contest")
  var said = List<Text>()
  while not tab.is_visible("See the standings") {
    if tab.count(css(".prompt")) == 1 and not tab.is_visible("Leap") { go_on(tab) }
    is_mine = tab.is_visible("Leap")
    if is_mine and tab.count(css(".guide")) == 1 {
      stake = if said.size == 3 { "Miss, and you’re out." } else { "A miss costs a letter." }
      expect prompt(tab)[1].ends_with(stake)
    }

    // A second press is a flare or an impatient skip, and must not be judged as another turn.
    go_on(tab)
    go_on(tab)
    if is_mine { tab.key_down("down") }
    wait_for_result(tab)
    if is_mine {
      tab.key_up("down")
      if tab.count(css(".line h2"), showing: "new") == 0 {
        said.push("{prompt(tab)[0]}: {letters(tab)[0]}")
      }
    }
  }

  expect said == [
    "You missed, and took the T: T",
    "You missed, and took the H: TH",
    "You missed, and took the U: THU",
    "THUD! You’re out: THUD",
  ]

  // A space bar that's held down mustn't go on to press "Play again".
  hold_until_it_repeats(tab, "space")
  expect tab.is_visible("Outflown, this time")
  expect tab.texts(css(".standings li:last-child :is(b, small)")) == ["You", "matched 0 lines"]
  tab.click("Play again")
  expect letters(tab) == ["", "", ""] and prompt(tab)[0] == "Set a line"
  expect tab.stored(:local, "trophies") is none
}

test "Escape at the standings shows the menu, with the same wood and no contest to carry on" {
  set_time_limit(240s)
  tab = open_game()
  tab.click("Amber Hollow")
  tab.click("Start the contest")
  tab.key_down("down")
  while not tab.is_visible("Outflown, this time") {
    go_on(tab)
    if tab.count(css("dialog")) == 0 { wait_for_result(tab) }
  }

  tab.press("escape")
  expect tab.count(css("dialog")) == 0 and tab.attribute("Amber Hollow", "aria-pressed") == "true"
  expect tab.texts(css(".start button")) == ["Start the contest", "Practice", "Line book"]
}

test "a player who follows the map can win, and keeps the trophy"
    with Luck = SameLuck { always: fumbling_seed() } {
  set_time_limit(5m)
  tab = open_game()
  tab.store(:local, "trophies", `{"woods":["moth_wood"]}`)
  tab.click("Start the contest")
  tab.resize(320, 480)
  var headlines = List<Text>(), landings = Wood.bluebell_ride.trees().reversed()
  while not tab.is_visible("See the standings") {
    expect tab.stored(:local, "trophies") == `{"woods":["moth_wood"]}`
    if not headlines.is_empty() { go_on(tab) }
    if tab.is_visible("Skip") {
      go_on(tab)
      wait_for_result(tab)
    } else {
      wait_out_double_press()
      if tab.count(css(".guide")) == 1 {
        follow_map(tab)
      } else {
        tree = landings.pop() else panic("the player has run out of lines")
        fly_along(tab, [(tree.x, tree.z)])
      }
    }

    headlines.push(prompt(tab)[0])
  }

  expect headlines.has("You matched it!")
  expect letters(tab)[1..] == ["THUD", "THUD"] and headlines.has("THUD! Pip is out")
  go_on(tab)
  expect tab.is_visible("You won Bluebell Ride!")
  names = tab.texts(css(".standings b"))
  expect names[0] == "You" and names.size == 3
  expect tab.texts(css(".standings small")) == names.map(name => {
    "matched {headlines.count(it => it == "{name} matched it!").with_noun("line", "lines")}"
  })

  tab.click("Choose a wood")
  tab.reload()
  expect tab.is_visible("Bluebell Ride, won") and tab.is_visible("Moth Wood, won")
  expect tab.count(css(".trophy")) == 2
}

// The scores that run off the window, spill out of their own panels, or lie under something else.
fn unreadable_scores(tab: BrowserTab, width: Int) -> List<Text> {
  covers = tab.bounding_boxes(css(".overlay :is(button, .panel), .toast"))
  var names = List<Text>()
  for i, name in tab.texts(css(".scores b")) {
    score = css(".scores li:nth-child({i + 1})")
    box = tab.bounding_box(score)
    is_whole =
      box.x >= 0.0 and box.x + box.width <= F64(width) and not tab.overflows_horizontally(score)

    // A score is a panel too, so it always overlaps itself.
    if not is_whole or covers.count(cover => cover.overlaps(box)) != 1 { names.push(name) }
  }

  names
}

test "every score can be read in every wood, from 320 px wide and up" {
  set_time_limit(240s)
  tab = open_game()

  // The notice that this brings mustn't cover them either.
  tab.set_storage_full(true)
  tab.click(each("Moth Wood", "Amber Hollow", "Bluebell Ride"))
  tab.click("Start the contest")
  expect tab.count(css(".toast")) == 1

  // The layout changes after 640 and 736 px of width, and after 480 px of height.
  for width in [320, 330, 340, 350, 360, 375, 390, 480, 640, 641, 736, 737, 800, 1280] {
    for height in [320, 640] {
      tab.resize(width, height)
      expect (width, height, unreadable_scores(tab, width)) == (width, height, [])
    }
  }
}
