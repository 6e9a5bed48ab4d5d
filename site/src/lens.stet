// Points the camera at whatever matters now.
import browser
import ./dating
import ./mode
import ./paint/camera { Camera }
import ./paint/tools { xy }
import ./reading
import ./rewinding
import ./rules/finds { Find }
import ./rules/snow { present }
import ./rules/vector { Vector }
import ./travel
import ./world

// These match `.side` in style.css, which is at the right of a wide window and the foot of any
// other.
const wide_window = 700.0
const panel_width = 400.0
const panel_share_of_height = 0.46

// The map leaves this many pixels for the caption, and for the toolbar, which runs along the top of
// a wide window and down the side of a narrow one.
const caption_height = 135.0
const map_headroom = 40.0
const toolbar_width = 75.0

// These are in meters. No find lies further downhill than `farthest_find`, or lower.
const map_width = 660.0
const farthest_find = xy(600.0, 185.0)

// This level is half way from the surface at the head to the bed at the cliff.
const ice_middle = 95.0

pub var camera: Camera? = none

// This is 1 for the full dark of the deep ice. The eyes adjust when there are layers to count.
pub var darkness = 1.0

// How far the person has zoomed in or out while exploring.
var zoom = 1.0

// The same, while counting layers. It starts afresh each time, so that a find opens in view.
var close_zoom = 1.0

pub fn zoom_by(factor: F64) {
  if mode.current == :exploring { @zoom = (@zoom * factor).clamp(0.45, 2.2) }
  if mode.is_counting { @close_zoom = (@close_zoom * factor).clamp(0.45, 4.0) }
}

// A narrow window shows only part of the map, which starts at the explorer and can be dragged.
var map_x = 0.0

pub fn pan_map(pixels: F64) {
  size = @camera?.size else return
  shown = on_map(size, @map_x)
  @map_x = shown.center.x - pixels / shown.scale
}

// For someone who has asked for less motion, the camera cuts and doesn't swoop.
pub fn follow(size: Vector, seconds: F64, is_calm: Bool) -> Camera {
  ease = if is_calm { 1.0 } else { 1.0 - (-3.5 * seconds).exp() }
  @darkness += ease * ((if mode.is_counting { 0.5 } else { 1.0 }) - @darkness)
  if mode.current != :map { @map_x = travel.position.x }
  if not mode.is_counting { @close_zoom = 1.0 }
  wanted = match mode.current {
    :exploring if is_calm => Camera { ..on_explorer(size), center: travel.position }
    :exploring => on_explorer(size)
    :overlook => on_overlook(size)
    :map => on_map(size, @map_x)
    :dating(relic) => on_layers(size, world.glacier.find(relic))
    :reading => on_wall(size)
    :rewinding(_) => on_rewind(size)
  }

  var moved = @camera?.toward(wanted, ease) else wanted
  if mode.current == :reading and reading.chalk_place is some(chalk) {
    moved = keeping_in_view(moved, chalk)
  }

  @camera = moved
  moved
}

// A larger window shows more ice, and shows it a little larger too.
fn on_explorer(size: Vector) -> Camera {
  scale = 12.0 + (size.x * size.y).sqrt() / 40.0
  Camera { center: travel.ahead(), scale: scale * @zoom, size }
}

// This leaves the sky for the title, and the rock for the words under it.
fn on_overlook(size: Vector) -> Camera {
  scale = min(max(size.x / 740.0, 0.9), size.y / 430.0)
  Camera { center: xy(min(320.0, 60.0 + size.x / 2.0 / scale), 82.0), scale, size }
}

// The map can only be dragged sideways, so all of its depth has to fit above the caption.
fn on_map(size: Vector, x: F64) -> Camera {
  free_height = max(size.y - map_headroom - caption_height, size.y / 3.0)
  scale = min(max(size.x / map_width, 1.3), free_height / farthest_find.y)
  middle = max(map_width, farthest_find.x + toolbar_width / scale) / 2.0
  slack = max(0.0, middle - size.x / scale / 2.0)
  y = max(75.0, farthest_find.y - (size.y / 2.0 - caption_height) / scale)
  Camera { center: xy(x.clamp(middle - slack, middle + slack), y), scale, size }
}

// This takes in the find, and the ash that it's counted from.
fn on_layers(size: Vector, find: Find) -> Camera {
  tally = dating.tally else return on_explorer(size)
  burial = world.glacier.ice.snow.layer(tally.band.year, present).top
  (at, start) = (Vector.at(find.at), xy(tally.along, world.section.level(tally.along, burial)))
  close_up(
    size,
    xy(at.x, (at.y + start.y) / 2.0),
    xy(8.4, max(8.0, (at.y - start.y).abs() + 4.0)),
    world.section.layer_middle(world.glacier.ice.snow, tally.year, tally.along),
    @close_zoom,
  )
}

// The view is as close as a find's, so it holds only part of the 16 m round the chalk's reach. It
// slides toward the part that the chalk is in.
fn on_wall(size: Vector) -> Camera {
  (some(wall), some(chalk)) = (reading.wall, reading.chalk_place) else return on_explorer(size)
  close_up(size, Vector.at(wall.explorer), xy(16.0, 16.0), chalk, 1.9 * @close_zoom)
}

// Magnifies the view of `extent` meters round a place, and leaves the chalk on the same pixel.
fn close_up(size: Vector, middle: Vector, extent: Vector, chalk: Vector, factor: F64) -> Camera {
  beside_panel(size, middle.toward(chalk, max(0.0, 1.0 - 1.0 / factor)), extent / factor)
}

// The chalk can outrun a camera that eases after it, so near an edge it drags the camera along.
fn keeping_in_view(shown: Camera, chalk: Vector) -> Camera {
  (pixel, free) = (shown.to_screen(chalk), shown.size - covered_by_panel(shown.size))
  (low, high) = (free * 0.08, free * 0.92)
  inside = xy(pixel.x.clamp(low.x, high.x), pixel.y.clamp(low.y, high.y))
  Camera { ..shown, center: shown.center + (pixel - inside) / shown.scale }
}

// The view keeps both the find and the sky in it, so it closes in as the find rises. When the years
// go forward again, it stands back to show the whole glacier.
fn on_rewind(size: Vector) -> Camera {
  if rewinding.has_surfaced and not rewinding.is_at_surface { return on_whole_glacier(size) }
  at = rewinding.position()
  depth = at.y - world.section.level(at.x, 0)
  beside_panel(size, at - xy(0.0, 2.0 + 0.55 * depth), xy(21.0, 17.0 + 2.0 * depth))
}

// A panel at the foot is as tall as its words, so it's measured, and the ice is centered above it.
fn on_whole_glacier(size: Vector) -> Camera {
  fitted = beside_panel(size, xy(335.0, 60.0), xy(610.0, 260.0))
  if size.x >= wide_window { return fitted }
  panel = document.query_selector("section.side") else return fitted
  covered = size.y - F64(panel.offset_top)
  Camera { ..fitted, center: xy(fitted.center.x, ice_middle + covered / (2.0 * fitted.scale)) }
}

// Fits `extent` meters round a place into the part of the window that the panel leaves free.
fn beside_panel(size: Vector, middle: Vector, extent: Vector) -> Camera {
  covered = covered_by_panel(size)
  free = size - covered
  scale = min(free.x / extent.x, free.y / extent.y)
  Camera { center: middle + covered / (2.0 * scale), scale, size }
}

fn covered_by_panel(size: Vector) -> Vector {
  if size.x >= wide_window { xy(panel_width, 0.0) } else { xy(0.0, size.y * panel_share_of_height) }
}
