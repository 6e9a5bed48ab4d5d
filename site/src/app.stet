import browser
import ./paint/camera { Camera }
import ./paint/figure { Pose }
import ./paint/hollows
import ./paint/light
import ./paint/picture
import ./paint/section { Section }
import ./paint/stage { Stage }
import ./rules/glacier { Glacier }
import ./rules/snow { present }
import ./rules/vector { Vector }

fn paint_glacier(canvas: HTMLCanvasElement) {
  pen = canvas.get_context("2d") else return
  light_canvas = document.create_element("canvas")
  light_pen = light_canvas.get_context("2d") else return
  whole = Glacier(1)
  (width, height) = Window.size()
  canvas.width = width
  canvas.height = height
  light_canvas.width = width / 6 + 1
  light_canvas.height = height / 6 + 1
  carved = hollows.carve(whole.tunnels)
  size = Vector { x: F64(width), y: F64(height) }
  camera = Camera { center: carved[34].at, scale: 36.0, size }
  pose = Pose { feet: hollows.footing(carved, camera.center).at, aim: Vector { x: 0.96, y: 0.28 } }
  picture.paint(
    Stage {
      pen,
      pixel_ratio: 1.0,
      camera,
      glacier: whole,
      section: Section(whole.ice),
      year: F64(present),
      seconds: 0.0,
    },
    light_pen,
    carved,
    pose,
  )
}

view Page() {
  <main class="dark">
    <canvas
      id="glacier"
      role="img"
      aria-label="The glacier"
      on.mount={paint_glacier(element)}
    ></canvas>
  </main>
}
