// Today's ice never changes, and is slow to paint. So it's painted once into square tiles, which
// are then copied to the screen for as long as the view stays at about the same scale.
import browser
import ../rules/vector { Vector }
import ./camera { Camera }
import ./stage { Stage }
import ./tools { Pen, whole, xy }

// This is in the screen's own pixels.
const side = 512.0

data Tile { column: Int, row: Int, pen: Pen }

// A browser may wipe any canvas, as it does when its graphics are reset. That resets the pen too,
// so a painted tile's pen is left with a cap that isn't the default. Unlike `is_context_lost`, this
// still tells once the canvas is back, which a hidden tab needs, since it has no frames meanwhile.
fn Tile.is_wiped(self) -> Bool { @pen.line_cap != :round }

// `density` is the tiles' pixels to a meter, and `last_density` is the screen's at the last frame.
pub type Tiles {
  painted: List<Tile> = [],
  spare: List<Pen> = [],
  density: F64 = 1.0,
  last_density: F64 = 1.0,
}

pub fn Tiles.new() -> Tiles { Tiles {} }

fn Tiles.discard(edit self, is_unwanted: fn(Tile) -> Bool) {
  @spare.append(@painted.filter(is_unwanted).map(tile => tile.pen))
  @painted.retain(tile => not is_unwanted(tile))
}

// Covers the screen with tiles, and calls `paint` for each one that's missing.
pub fn Tiles.cover(edit self, stage: Stage, paint: fn(Stage)) {
  @discard(tile => tile.is_wiped())
  @follow_zoom(stage.camera.scale * stage.pixel_ratio)
  (camera, span) = (stage.camera, side / @density)
  (left, right) = (whole(camera.left() / span), whole(camera.right() / span))
  (top, bottom) = (whole(camera.top() / span), whole(camera.bottom() / span))
  @discard(tile => not (left - 1 <= tile.column <= right + 1 and top - 1 <= tile.row <= bottom + 1))

  stage.pen.reset_transform()
  for row in top..=bottom {
    for column in left..=right {
      tile = @tile(stage, column, row, paint)
      (from, to) = (corner(stage, column, row, span), corner(stage, column + 1, row + 1, span))
      stage.pen.draw_image(tile.pen.canvas, from.x, from.y, to.x - from.x, to.y - from.y)
    }
  }

  stage.use_meters()
}

// Tiles are stretched a little during a zoom, and are painted afresh once it ends.
fn Tiles.follow_zoom(edit self, density: F64) {
  has_settled = density == @last_density and density != @density
  if has_settled or not (0.7 < density / @density < 1.5) {
    @discard(_ => true)
    @density = density
  }

  @last_density = density
}

// Corners fall on whole pixels, so that no seam shows.
fn corner(stage: Stage, column: Int, row: Int, span: F64) -> Vector {
  exact = stage.camera.to_screen(xy(F64(column), F64(row)) * span) * stage.pixel_ratio
  xy(exact.x.round(), exact.y.round())
}

fn Tiles.tile(edit self, stage: Stage, column: Int, row: Int, paint: fn(Stage)) -> Tile {
  if @painted.first_where(tile => tile.column == column and tile.row == row) is some(found) {
    return found
  }

  pen = @spare.pop() else new_pen()
  pen.reset_transform()
  pen.clear_rect(0, 0, side, side)
  camera = Camera {
    center: xy(F64(column) + 0.5, F64(row) + 0.5) * (side / @density),
    scale: @density / stage.pixel_ratio,
    size: xy(side, side) / stage.pixel_ratio,
  }

  paint(Stage { ..stage, pen, camera })
  pen.line_cap = :round  // This is what `is_wiped` looks for.
  @painted.push(Tile { column, row, pen })
  Tile { column, row, pen }
}

fn new_pen() -> Pen {
  canvas = document.create_element("canvas")
  canvas.width = whole(side)
  canvas.height = whole(side)
  canvas.get_context("2d") else panic("a new canvas has a 2D context")
}
