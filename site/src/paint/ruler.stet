// Paints the map's ruler. It runs along the surface, with a line down to the bed at every 100 m.
import ../rules/column { bed_burial }
import ../rules/ice { front }
import ../rules/point { meter }
import ./marks
import ./stage { Stage }
import ./tools { stroke_line, xy }

const ink = "#fffdf4"

pub fn paint_ruler(stage: Stage) {
  for meters in 0..=front / meter by 10 {
    x = F64(meters)
    ground = xy(x, stage.section.level(x, 0))
    height = if meters % 50 == 0 { 12.0 } else { 5.0 }
    stroke_line(stage.pen, [ground, ground - xy(0.0, stage.pixels(height))], ink, stage.pixels(2.0))

    // The head of the glacier is at the very edge of the map, where a label would be cut in half.
    if meters == 0 or meters % 100 != 0 { continue }
    bed = xy(x, stage.section.level(x, bed_burial))
    stroke_line(stage.pen, [ground, bed], "rgb(255 255 255 / 0.3)", stage.pixels(1.0))
    marks.paint_label(stage, "{meters} m", ground - xy(0.0, stage.pixels(25.0)), ink)
  }
}
