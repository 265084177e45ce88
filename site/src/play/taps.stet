// A browser makes no click for a tap while another finger is down, and a player usually has a thumb
// on the wood or on Flare. This makes that click, for every button on the page.
import browser

// A finger that strays by more pixels than this is dragging.
const longest_tap = 15.0

const double_tap_pixels = 40.0
const double_tap_time = 500ms

// Where a finger came down, and what was there.
data Tap { x: F64, y: F64, element: Element }

fn Tap.distance_to(self, finger: Touch) -> F64 {
  (finger.client_x - @x).hypot(finger.client_y - @y)
}

data Click { tap: Tap, button: HTMLButtonElement, time: MonotonicTime }

// The fingers that are down, for as long as each could be a tap.
var taps = Map<Int, Tap>()

// Whether a second finger has come down since the screen was last clear.
var is_crowded = false

var last_click: Click? = none

// These are touch events and not pointer events, since only they can stop a browser's own click.
pub fn listen() {
  document.on_touchstart(event => put_down(event), passive: true)
  document.on_touchmove(event => move(event), passive: true)
  document.on_touchend(event => lift(event), passive: false)
  document.on_click(event => drop_stray_click(event), capture: true)

  // The browser has taken the fingers over, as for a pinch.
  document.on_pointercancel(_ => @taps.clear())
}

fn put_down(event: TouchEvent) {
  @is_crowded = event.touches.size > 1
  if not @is_crowded { @taps.clear() }
  for finger in event.changed_touches {
    (x, y) = (finger.client_x, finger.client_y)
    element = document.element_from_point(x, y) else continue
    @taps[finger.identifier] = Tap { x, y, element }
  }
}

fn move(event: TouchEvent) {
  for finger in event.changed_touches {
    tap = @taps.get(finger.identifier) else continue
    if tap.distance_to(finger) > longest_tap { @taps.swap_remove(finger.identifier) }
  }
}

fn lift(event: TouchEvent) {
  for finger in event.changed_touches {
    tap = @taps.swap_remove(finger.identifier) else continue
    if not tap.element.is_same_node(document.element_from_point(tap.x, tap.y)) {
      // A card or a dialog has come up under the finger, and the browser would click on that.
      event.prevent_default()
    } else if @is_crowded and finger.target.as<Element>()?.closest("button") is some(button) {
      event.prevent_default()
      if ends_double_tap(finger) { continue }
      @last_click = Click { tap, button, time: Clock.monotonic() }
      click(button)
    }
  }
}

// A finger isn't heard to lift if its button has gone, and its click would fall on what's there
// now.
fn drop_stray_click(event: browser.PointerEvent) {
  has_lost_its_button = @taps.any((_, tap) => not tap.element.is_connected)
  if event.pointer_type == "touch" and has_lost_its_button { event.stop_propagation() }
}

// A double tap mustn't press the button that its first half brought up. Stet sees to that, but only
// for the browser's own clicks.
fn ends_double_tap(finger: Touch) -> Bool {
  @last_click is some(last)
    and not last.button.is_connected
    and last.tap.distance_to(finger) < double_tap_pixels
    and Clock.monotonic() - last.time < double_tap_time
}

action click(button: HTMLButtonElement) {
  overlap if running

  await button.click()
}
