// The canvas, and the loop that moves everything on and paints it at each frame.
import browser
import ./lens
import ./mode
import ./overlay
import ./paint/light
import ./paint/pace { Pace }
import ./paint/picture
import ./paint/stage { Stage }
import ./paint/tiles { Tiles }
import ./paint/tools { whole }
import ./pointers
import ./rewinding
import ./rules/snow { present }
import ./rules/vector { Vector }
import ./stray_click
import ./travel
import ./world

// A hidden tab gets no frames, so a longer gap than this counts as this.
const longest_frame = 0.5

pub view Scene() {
  <canvas
    id="glacier"
    role="img"
    aria-label="A slice through the glacier"
    data-touch={stray_click.withheld}
    on.mount={
      pointers.forget_all()
      await animate(element)
    }
    on.pointerdown={pointers.press(event)}
    on.pointermove={pointers.move(event)}
    on.pointerup={pointers.lift(event)}
    on.pointercancel={pointers.cancel(event)}
    on.wheel={pointers.turn_wheel(event)}
  ></canvas>
}

fn animate(canvas: HTMLCanvasElement) {
  pen = canvas.get_context("2d") else return
  light_pen = document.create_element("canvas").get_context("2d") else return
  var cache = Tiles(), pace = Pace {}
  var last_frame = await Window.next_frame()
  loop {
    now = await Window.next_frame()
    seconds = min((now - last_frame) / 1000.0, longest_frame)
    last_frame = now
    pace.note_frame(seconds)
    is_calm = Window.matches_media("(prefers-reduced-motion: reduce)")
    travel.advance(seconds)
    if mode.current is :rewinding(_) { rewinding.advance(seconds, is_calm) }

    stage = Stage {
      pen,
      pixel_ratio: min(window.device_pixel_ratio, pace.most_pixel_ratio()),
      camera: lens.follow(window_size(), seconds, is_calm),
      glacier: world.glacier,
      section: world.section,
      year: if mode.current is :rewinding(_) { rewinding.year } else { F64(present) },
      seconds: if is_calm { 0.0 } else { now / 1000.0 },
    }

    fit(canvas, stage.camera.size * stage.pixel_ratio)
    fit(light_pen.canvas, stage.camera.size / light.coarseness)
    picture.paint(stage, edit cache, light_pen, world.caves, travel.pose, lens.darkness)
    overlay.paint(stage)
  }
}

fn window_size() -> Vector {
  (width, height) = Window.size()
  Vector { x: F64(max(width, 1)), y: F64(max(height, 1)) }
}

// Setting a canvas's size wipes it, even if the size is the same.
fn fit(canvas: HTMLCanvasElement, size: Vector) {
  (width, height) = (whole(size.x.ceil()), whole(size.y.ceil()))
  if canvas.width != width { canvas.width = width }
  if canvas.height != height { canvas.height = height }
}
