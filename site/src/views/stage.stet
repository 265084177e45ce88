// The canvas that fills the window, and the loop that runs the game and paints it.
import browser
import ../play/forecast { forecast }
import ../play/game
import ../play/input
import ../play/screens
import ../rules/flight { Flight }
import ../scene/area { Area }
import ../scene/camera { Lens }
import ../scene/guide { Guide }
import ../scene/painter { paint }
import ../scene/scenery { Scenery }
import ../scene/stance { camera_for }

// A hidden tab gets no frames, so a long gap counts as a short one.
const longest_frame = 0.1

// Past this, a sharper picture isn't worth the slower frames.
const most_pixels = 2_400_000.0

// A pinch can stop a hair short of zooming right out.
const least_zoom = 1.01

pub view Stage() {
  var is_zoomed = false

  task watch_zoom {
    viewport = window.visual_viewport else return
    loop {
      // The scale won't do, since it starts below 1 on a phone that asks for the desktop site.
      @is_zoomed = viewport.width * least_zoom < F64(document.document_element.client_width)
      _ = await viewport.next_resize()
    }
  }

  <canvas
    class.zoomed={@is_zoomed}
    role="img"
    aria-label="The wood"
    on.mount={await animate(element)}
    on.pointerdown={input.start_drag(event)}
    on.pointermove={input.move_drag(event)}
    on.pointerup={input.end_drag(event)}
    on.pointercancel={input.end_drag(event)}
  ></canvas>
}

fn animate(canvas: HTMLCanvasElement) {
  pen = canvas.get_context("2d") else return
  var scenery = Scenery.grow(game.turn.flight.wood)
  var last_frame = await Window.next_frame()
  loop {
    now = await Window.next_frame()
    seconds = min((now - last_frame) / 1000.0, longest_frame)
    if not screens.is_time_stopped { game.pass_time(seconds) }
    last_frame = now

    if scenery.wood != game.turn.flight.wood { scenery = Scenery.grow(game.turn.flight.wood) }
    (width, height) = fit_to_window(canvas, pen)
    lens = Lens(camera_for(game.turn), width, height)
    paint(pen, lens, scenery, game.turn, guide(), covers(), now / 1000.0)
  }
}

// On the perch, the dots show where a leap would go.
fn guide() -> Guide? {
  turn = game.turn
  if not turn.is_players() { return none }
  match turn.phase {
    :perched => Guide {
      path: forecast(Flight(game.wood, :you, turn.aim), 0.0, ticks: 170),
      cue: none,
    }
    :flying => Guide { path: forecast(turn.flight, input.controls.pitch), cue: game.cue }
    :down => none
  }
}

// Whatever lies over the canvas.
fn covers() -> List<Area> {
  document.query_selector_all(".panel, .cue, .flare, .toast, dialog").map(element => {
    box = element.get_bounding_client_rect()
    Area.at(box.x, box.y, box.width, box.height)
  })
}

// Returns the window's size, which is then the pen's unit too.
fn fit_to_window(canvas: HTMLCanvasElement, pen: CanvasRenderingContext2D) -> (F64, F64) {
  size = Window.size()
  (width, height) = (F64(max(size.0, 1)), F64(max(size.1, 1)))
  sharpness = min(window.device_pixel_ratio, (most_pixels / (width * height)).sqrt())
  (across, down) = ((width * sharpness).to_int_clamped(), (height * sharpness).to_int_clamped())
  if canvas.width != across { canvas.width = across }
  if canvas.height != down { canvas.height = down }
  pen.set_transform(sharpness, 0, 0, sharpness, 0, 0)
  (width, height)
}
