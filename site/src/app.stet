import browser
import ./rules/space { point }
import ./scene/camera { Camera, Lens }
import ./scene/painter { paint }
import ./scene/scenery { Scenery }

fn animate(canvas: HTMLCanvasElement) {
  pen = canvas.get_context("2d") else return
  scenery = Scenery.grow(:bluebell_ride)
  loop {
    now = await Window.next_frame()
    (width, height) = Window.size()
    if canvas.width != width { canvas.width = width }
    if canvas.height != height { canvas.height = height }
    camera = Camera.behind(point(0.0, 28.0, 0.0), 0.0, 4.5)
    paint(pen, Lens(camera, F64(width), F64(height)), scenery, now / 1000.0)
  }
}

view Page() {
  <canvas role="img" aria-label="The wood" on.mount={await animate(element)}></canvas>
}
