import test_tabs { BoundingBox, BrowserTab, TestColor, css, wait }
import ../play/feat { Feat }
import ../play/meet { meet_in }
import ../play/turn { Turn }
import ../rules/air { Controls }
import ../rules/space { point }
import ../rules/wood { Wood }
import ../scene/area { Area }
import ../scene/curtain { Curtain }
import ../scene/tags { Tag, tags_for }
import ../support/playing { land_on_oak, open_game, open_practice, prompt, wait_for_screen }
import ../support/reading { open_link, sent_button }
import ../support/sample_lines { rivals_lines }
import ../support/sentences { straight }

with test_tabs

// In this window, a meter at a depth of d meters is 512 / d pixels, from the middle at 240. The
// horizon is at 108.8, and on the perch the camera is 6.4 meters back and 31.5 up.
fn color(tab: BrowserTab, x: F64, y: F64) -> TestColor { tab.color_at(css("canvas"), x, y) }

fn is_white_bark(pixel: TestColor) -> Bool { min(pixel.r, pixel.g) > 215 and pixel.b > 195 }

test "the birch is drawn where the rules have it, and slides left when the player aims right" {
  tab = open_practice()
  wait(200ms)

  // It's 2.8 meters across and 29.4 deep.
  expect is_white_bark(color(tab, 290.0, 330.0))
  tab.key_down("right")
  wait(1s)
  expect not is_white_bark(color(tab, 290.0, 330.0))

  // Now the camera has turned by 0.4, so it's 6.4 meters to the left and 28.7 deep.
  expect is_white_bark(color(tab, 127.0, 330.0))
}

test "with reduced motion, the rival behind the menu stays on the perch, but practice still flies" {
  set_time_limit(120s)
  is_reduced = each(false, true)
  tab = open_game()
  tab.set_reduced_motion(is_reduced)
  wait(5s)

  // The birch is only here when it's seen from the perch.
  expect is_white_bark(color(tab, 290.0, 330.0)) == is_reduced
  tab.click("Practice")
  land_on_oak(tab)
  expect prompt(tab) == ["Landed!", straight]
}

test "a challenge hangs its curtain on the side to be passed, and not on the other" {
  set_time_limit(120s)
  tab = open_practice()
  wait(200ms)
  (left, right) = (color(tab, 210.0, 320.0), color(tab, 320.0, 320.0))
  land_on_oak(tab)
  tab.click("Match this line")
  wait(200ms)
  expect color(tab, 210.0, 320.0).b > left.b + 15
  expect (color(tab, 320.0, 320.0).b - right.b).abs() <= 2
}

fn contrast(a: TestColor, b: TestColor) -> Int {
  (a.r - b.r).abs() + (a.g - b.g).abs() + (a.b - b.b).abs()
}

// A line for each of the first curtains that the wood's rivals come up with.
fn by_first_pass(wood: Wood) -> List<Feat> {
  lines = rivals_lines(wood, 30).filter(feat => not feat.line().passes.is_empty())
  Map.of(lines, feat => (feat.line().passes[0], feat)).values()
}

test "from the perch, the first curtain is plain to see, and the trees show through it" {
  set_time_limit(5m)
  wood = each(Wood.bluebell_ride, :amber_hollow, :moth_wood)
  (width, height) = each((320, 640), (1280, 800))
  turn = Turn(wood, :you, none, 0)
  lens = Lens(camera_for(turn), F64(width), F64(height))
  (tab, bare) = (open_game(), open_game())
  bare.click(meet_in(wood).title)
  bare.click("Practice")
  for it in [tab, bare] { it.resize(width, height) }
  for feat in by_first_pass(wood) {
    open_link(tab, feat.write())
    tab.click(sent_button("Fly"))
    wait_for_screen()

    // These are the points across the curtain, at two heights, that no panel covers.
    curtain = Curtain.of(feat.line().passes[0], feat.challenge, turn.flight)
    panels = tab.bounding_boxes(css(".panel"))
    spots = List
      .filled_by(20, i => {
        rise = (curtain.above - curtain.below) * 0.2 + (if i % 2 == 0 { 1.0 } else { -1.0 })
        curtain.bark.mix(curtain.outer, (F64(i) + 0.5) / 20.0) + point(0.0, rise, 0.0)
      })
      .filter_map(place => lens.spot(place))
      .filter(spot => 0.0 < spot.x < F64(width) - 1.0)
      .filter(spot => not panels.any(it => it.overlaps(BoundingBox {
        x: spot.x,
        y: spot.y,
        width: 1.0,
        height: 1.0,
      })))

    pairs = spots.map(spot => (color(tab, spot.x, spot.y), color(bare, spot.x, spot.y)))
    plain = pairs.count(((with_it, without)) => contrast(with_it, without) >= 60)
    see_through =
      pairs.count(((with_it, without)) => 0.55 <= F64(with_it.r + 1) / F64(without.r + 1) <= 1.1)
    expect (feat.name(), plain >= 10, see_through >= 5) == (feat.name(), true, true)
  }
}

// A tag is ink, over at most 28% of what's behind it.
fn is_tag_ink(pixel: TestColor) -> Bool { max(pixel.r, max(pixel.g, pixel.b)) < 100 }

test "nearer trunks don't cut the pine's and the aspen's tags in half" {
  set_time_limit(120s)
  tab = open_practice()
  tab.resize(1280, 800)
  tab.click("Leap")
  wait(2s)
  for (name, left, right, y) in [("pine", 386.0, 419.0, 257.0), ("aspen", 737.0, 779.0, 266.0)] {
    expect (name, is_tag_ink(color(tab, left, y))) == (name, is_tag_ink(color(tab, right, y)))
  }
}

// Its ink runs unbroken from end to end, and each third of it has some of its bright letters.
fn is_painted_whole(tab: BrowserTab, tag: Tag) -> Bool {
  (start, length) =
    (tag.area.left + tag.size * 0.6, tag.area.right - tag.area.left - tag.size * 1.2)
  has_ink = every step in 0..=8 {
    is_tag_ink(color(tab, start + length * F64(step) / 8.0, tag.area.top + 1.6))
  }

  has_ink and every third in 0..3 {
    any step in 0..10 {
      color(tab, start + length * F64(third * 10 + step) / 30.0, tag.spot.y).r > 190
    }
  }
}

test "every tag is painted whole, on the perch and after each second of a straight leap" {
  set_time_limit(240s)
  wood = each(Wood.bluebell_ride, :amber_hollow, :moth_wood)
  tab = open_game()
  tab.click(meet_in(wood).title)
  tab.click("Practice")
  tab.resize(1280, 800)
  wait(200ms)
  var turn = Turn(wood, :you, none, 0)
  for second in 0..=2 {
    panels =
      tab.bounding_boxes(css(".panel, .cue")).map(it => Area.at(it.x, it.y, it.width, it.height))
    tags = tags_for(Lens(camera_for(turn), 1280.0, 800.0), turn, panels)
    expect tags.size >= 3
    expect (second, tags.filter(tag => not is_painted_whole(tab, tag)).map(tag => tag.tree))
      == (second, [])

    if second == 0 { tab.click("Leap") }
    turn.leap()
    wait(1s)
    for _ in 0..10 { turn.run(0.1, Controls {}) }
  }
}

test "a tag that the map would cut isn't painted" {
  tab = open_game()
  tab.click("Moth Wood")
  tab.click("Practice")
  tab.resize(360, 640)
  wait(200ms)
  turn = Turn(:moth_wood, :you, none, 0)
  map = tab.bounding_box(css(".map"))
  tags = tags_for(Lens(camera_for(turn), 360.0, 640.0), turn, [])
  is_clear = tags.map(tag => tag.area.is_clear_of(Area.at(map.x, map.y, map.width, map.height)))
  expect is_clear.has(true) and is_clear.has(false)
  expect tags.map(tag => is_painted_whole(tab, tag)) == is_clear
}
