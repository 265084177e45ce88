import test_tabs { BrowserTab, TestColor, css, wait }
import ../playing { land_on_oak, open_practice }

with test_tabs

// In this window, a meter at a depth of d meters is 512 / d pixels, from the middle at 240. The
// horizon is at 108.8, and on the perch the camera is 6.4 meters back and 31.5 up.
fn color(tab: BrowserTab, x: F64, y: F64) -> TestColor { tab.color_at(css("canvas"), x, y) }

fn is_white_bark(pixel: TestColor) -> Bool { min(pixel.r, pixel.g) > 215 and pixel.b > 195 }

test "the birch is drawn where the rules have it, and slides left when the player aims right" {
  tab = open_practice()
  wait(200ms)

  // It's 2.8 meters across and 29.4 deep.
  expect is_white_bark(color(tab, 290.0, 330.0))
  tab.key_down("right")
  wait(1s)
  expect not is_white_bark(color(tab, 290.0, 330.0))

  // Now the camera has turned by 0.4, so it's 6.4 meters to the left and 28.7 deep.
  expect is_white_bark(color(tab, 127.0, 330.0))
}

test "a challenge hangs its curtain on the side to be passed, and not on the other" {
  set_time_limit(120s)
  tab = open_practice()
  wait(200ms)
  (left, right) = (color(tab, 210.0, 320.0), color(tab, 320.0, 320.0))
  land_on_oak(tab)
  tab.click("Match this line")
  wait(200ms)
  expect color(tab, 210.0, 320.0).b > left.b + 15
  expect (color(tab, 320.0, 320.0).b - right.b).abs() <= 2
}

// A tag is ink, over at most 28% of what's behind it.
fn is_tag_ink(pixel: TestColor) -> Bool { max(pixel.r, max(pixel.g, pixel.b)) < 100 }

test "nearer trunks don't cut the pine's and the aspen's tags in half" {
  set_time_limit(120s)
  tab = open_practice()
  tab.resize(1280, 800)
  tab.click("Leap")
  wait(2s)
  for (name, left, right, y) in [("pine", 386.0, 419.0, 257.0), ("aspen", 737.0, 779.0, 266.0)] {
    expect (name, is_tag_ink(color(tab, left, y))) == (name, is_tag_ink(color(tab, right, y)))
  }
}
