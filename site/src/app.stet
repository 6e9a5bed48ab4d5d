import browser
import ./paint/camera { Camera }
import ./paint/picture
import ./paint/section { Section }
import ./paint/stage { Stage }
import ./rules/glacier { Glacier }
import ./rules/snow { present }
import ./rules/vector { Vector }

fn paint_glacier(canvas: HTMLCanvasElement) {
  pen = canvas.get_context("2d") else return
  whole = Glacier(1)
  (width, height) = Window.size()
  canvas.width = width
  canvas.height = height
  size = Vector { x: F64(width), y: F64(height) }
  camera = Camera { center: Vector { x: 310.0, y: 70.0 }, scale: size.x / 760.0, size }
  picture.paint(Stage {
    pen,
    pixel_ratio: 1.0,
    camera,
    glacier: whole,
    section: Section(whole.ice),
    year: F64(present),
    seconds: 0.0,
  })
}

view Page() {
  <main class="dark">
    <canvas
      id="glacier"
      role="img"
      aria-label="The glacier"
      on.mount={paint_glacier(element)}
    ></canvas>
  </main>
}
