// Paints the finds and the tins. They're drawn larger than life, so that they can be made out.
import browser
import ../rules/expeditions { Item, Relic }
import ../rules/vector { Vector }
import ./art
import ./stage { Stage }
import ./tools { Pen, fill_shape, glow, jitter, rgb, xy }

const meters_across = 1.25
const fewest_pixels = 26.0
const gold = rgb(255.0, 214.0, 130.0)

pub fn paint_item(stage: Stage, item: Item, at: Vector, least_size: F64 = fewest_pixels) {
  size = max(meters_across, stage.pixels(least_size))
  glow(stage.pen, at, 1.5 * size, gold, 0.55)
  paint_drawing(stage.pen, item, at, size, none)
}

// Something that hasn't been found yet is a shadow in the ice, which glints now and then.
pub fn paint_shadow(stage: Stage, relic: Relic, at: Vector) {
  stage.pen.save()
  stage.pen.global_alpha = 0.45 * stage.closeness() * stage.presence()
  paint_drawing(stage.pen, :relic(relic), at, meters_across, "#04122e")

  stage.pen.global_alpha = stage.closeness() * stage.presence()
  flash = 0.35 + 0.65 * (stage.seconds * 1.1 + F64(Int(relic))).sin().powi(4)
  glow(stage.pen, at, 1.4 * flash, gold, 0.7)
  for (long, short) in [(xy(0.6, 0.0), xy(0.0, 0.04)), (xy(0.0, 0.6), xy(0.04, 0.0))] {
    fill_shape(stage.pen, [at + long * flash, at + short, at - long * flash, at - short], "#fff6dc")
  }

  stage.pen.restore()
}

fn paint_drawing(pen: Pen, item: Item, at: Vector, size: F64, only_color: Str?) {
  pen.save()
  pen.translate(at.x, at.y)
  pen.rotate(if item is :relic(relic) { 0.9 * jitter(Int(relic), 70) - 0.45 } else { 0.15 })
  pen.scale(size / 48.0, size / 48.0)
  pen.translate(-24, -24)
  for part in art.parts(item) {
    color = only_color else part.color
    if part.width == 0.0 {
      pen.fill_style = color
      pen.fill(Path2D(part.path))
    } else {
      pen.stroke_style = color
      pen.line_width = part.width
      pen.stroke(Path2D(part.path))
    }
  }

  pen.restore()
}
