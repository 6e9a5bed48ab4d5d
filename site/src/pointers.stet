// The mouse and the fingers on the canvas. Depending on the mode, they walk the explorer, aim the
// lamp, open a find, move the chalk, zoom, or pan the map.
import browser
import extra/gestures
import ./dating
import ./lens
import ./mode
import ./progress
import ./reading
import ./rules/vector { Vector }
import ./stray_click
import ./travel
import ./world

var pressed = gestures.Pointers.new()

// A drag ends at a new find, just as a held key does.
var finds_at_press = 0

// Two fingers never lift quite together, and the one that's left isn't meant to move the chalk.
var is_pinch = false

fn place_under(event: PointerEvent) -> Vector? {
  lens.camera?.to_world(Vector { x: event.x, y: event.y })
}

// Any button but the main one is left to the browser, whose menu may swallow its release.
pub fn press(event: PointerEvent) {
  if event.button != 0 { return }

  // `forget_all` says why a first finger starts afresh.
  is_first = browser.event_of(event.handle)?.as<browser.PointerEvent>()?.is_primary else false
  if is_first { forget_all() }
  @pressed.press(event)
  @finds_at_press = progress.entries.size
  @is_pinch = @pressed.count() > 1
}

pub fn move(event: PointerEvent) {
  place = place_under(event) else return
  travel.look_at(place)
  motion = @pressed.move(event) else return
  match mode.current {
    :exploring if motion.pointer_count == 1 => {
      if progress.entries.size == @finds_at_press { travel.steer(place - travel.position) }
    }
    :exploring => {
      travel.let_go()
      lens.zoom_by(motion.scale)
    }
    :map => lens.pan_map(motion.dx)
    :dating(_) | :reading if @is_pinch => lens.zoom_by(motion.scale)
    :dating(_) => dating.chalk_at(place)
    :overlook | :reading | :rewinding(_) => {}
  }
}

pub fn lift(event: PointerEvent) {
  is_tap = @pressed.lift(event)
  travel.let_go()
  if not is_tap { return }
  stray_click.move_focus(event)
  if place_under(event) is some(place) { tap(place) }
}

fn tap(place: Vector) {
  match mode.current {
    :exploring => {
      touched = travel.in_sight.first_where(
        relic => world.glacier.find(relic).at.is_within(1200, place.point())
      )
      if touched is some(relic) { dating.examine(relic) } else { travel.walk_to(place) }
    }
    :map => {
      mode.enter(:exploring)
      travel.walk_to(place)
    }
    :dating(_) => dating.chalk_at(place)
    :reading => reading.chalk_at(place)
    :overlook | :rewinding(_) => {}
  }
}

pub fn cancel(event: PointerEvent) {
  @pressed.cancel(event)
  travel.let_go()
}

// A finger whose lifting went unheard would make a pinch of every later touch. So fingers are
// forgotten at two times, and neither is enough by itself:
// - When a first finger comes down, since it can have no others with it. But the browser calls no
//   finger the first while another rests anywhere on the screen, such as a thumb at its edge.
// - When there's a new canvas, which won't hear of the fingers that came down on the last. But a
//   lift can go unreported with no new canvas.
pub fn forget_all() { @pressed = gestures.Pointers.new() }

pub fn turn_wheel(event: PointerEvent) {
  event.prevent_default()
  lens.zoom_by(gestures.wheel(event, always_zooms: true).scale)
}
