// Turns held keys, taps, drags and pinches into orders for the explorer.
import browser
import extra/gestures
import ./dating
import ./lens
import ./mode
import ./progress
import ./reading
import ./rules/vector { Vector }
import ./travel
import ./world

// Keys are known by where they are, so W, A, S and D keep their places in any layout. A shortcut
// comes first, though, so on Dvorak the key in the place of D, which types E, doesn't walk.
table direction_of(code: Str) -> Vector? {
  "ArrowLeft" or "KeyA"  => Vector { x: -1.0 }
  "ArrowRight" or "KeyD" => Vector { x: 1.0 }
  "ArrowUp" or "KeyW"    => Vector { y: -1.0 }
  "ArrowDown" or "KeyS"  => Vector { y: 1.0 }
  else                   => none
}

// These aren't shortcuts, since + needs Shift on some keyboards and not on others.
table zoom_of(key: Str) -> F64? {
  "+" or "=" => 1.25
  "-"        => 0.8
  else       => none
}

var held_keys = Map<Text, Vector>()
var pointers = gestures.Pointers.new()

// A drag ends at a new find, just as a held key does.
var finds_at_press = 0

// Two fingers never lift quite together, and the one that's left isn't meant to move the chalk.
var is_pinch = false

pub fn press_key(event: KeyEvent) {
  if event.ctrl or event.meta or event.alt { return }

  // The year's field has no use for + and -, or for the up and down arrows, so they still zoom and
  // count layers.
  if zoom_of(event.key) is some(factor) {
    lens.zoom_by(factor)
    return event.prevent_default()
  }

  if event.in_text_field and event.code is not "ArrowUp" | "ArrowDown" { return }
  direction = direction_of(event.code) else return
  match mode.current {
    // A key that's held past a new find has to be pressed again.
    :exploring if not event.repeat => {
      @held_keys[event.code] = direction
      steer_by_keys()
    }
    :exploring => {}
    :dating(_) => dating.count(-direction.y.to_int_clamped())
    :reading => reading.step(direction.x.to_int_clamped(), -direction.y.to_int_clamped())
    :map => lens.pan_map(-40.0 * direction.x)
    :overlook | :rewinding(_) => return
  }

  event.prevent_default()
}

// The keys that are still held only take over if nothing has stopped the explorer meanwhile.
pub fn release_key(event: KeyEvent) {
  was_held = @held_keys.swap_remove(event.code) is not none
  if was_held and travel.is_pulled { steer_by_keys() }
}

fn steer_by_keys() {
  var total = Vector {}
  for _, direction in @held_keys { total = total + direction }
  if @held_keys.is_empty() { travel.let_go() } else { travel.steer(total) }
}

// A key that's let go while another window has the focus is never reported.
fn release_all() {
  @held_keys = Map()
  travel.let_go()
}

task release_on_blur {
  loop {
    await Window.wait_for(["blur"])
    release_all()
  }
}

task release_under_sheet {
  restart on mode.sheet

  release_all()
}

// Where the latest touch began, if that was on the picture. The first screen counts as part of it.
var touch_target: Element? = none

task watch_touches {
  window.on_touchstart(start => @touch_target = picture_under(start))
}

fn picture_under(start: TouchEvent) -> Element? {
  target = try start.target?.as<Element>()
  is_control = target.closest("button, .shown-link") is not none
  if is_control or target.closest("#glacier, .overlook") is none { none } else { target }
}

// A browser follows a tap with a click on whatever is under the finger by then, which may be a
// button that has only just appeared. So a touch that begins on the picture sends no click. This
// listens on the element itself, since nothing else hears the touch end if that has been removed.
task withhold_click {
  restart on @touch_target

  @touch_target?.on_touchend(end => if end.cancelable { end.prevent_default() })
}

fn place_under(event: PointerEvent) -> Vector? {
  lens.camera?.to_world(Vector { x: event.x, y: event.y })
}

// Any button but the main one is left to the browser, whose menu may swallow its release.
pub fn press_pointer(event: PointerEvent) {
  if event.button != 0 { return }

  // The first finger to come down has no others with it, even if their lifting went unheard.
  is_first = browser.event_of(event.handle)?.as<browser.PointerEvent>()?.is_primary else false
  if is_first { forget_pointers() }
  @pointers.press(event)
  @finds_at_press = progress.entries.size
  @is_pinch = @pointers.count() > 1
}

pub fn move_pointer(event: PointerEvent) {
  place = place_under(event) else return
  travel.look_at(place)
  motion = @pointers.move(event) else return
  match mode.current {
    :exploring if motion.pointer_count == 1 => {
      if progress.entries.size == @finds_at_press { travel.steer(place - travel.position) }
    }
    :exploring => {
      travel.let_go()
      lens.zoom_by(motion.scale)
    }
    :map => lens.pan_map(motion.dx)
    :dating(_) | :reading if @is_pinch => lens.zoom_by(motion.scale)
    :dating(_) => dating.chalk_at(place)
    :overlook | :reading | :rewinding(_) => {}
  }
}

pub fn lift_pointer(event: PointerEvent) {
  is_tap = @pointers.lift(event)
  travel.let_go()
  if not is_tap { return }

  // The click that was withheld would have moved the focus, which puts a phone's keyboard away.
  if event.touch or event.pen { document.active_element?.as<HTMLElement>()?.blur() }
  if place_under(event) is some(place) { tap(place) }
}

fn tap(place: Vector) {
  match mode.current {
    :exploring => {
      touched = travel.in_sight.first_where(
        relic => world.glacier.find(relic).at.is_within(1200, place.point())
      )
      if touched is some(relic) { dating.examine(relic) } else { travel.walk_to(place) }
    }
    :map => {
      mode.enter(:exploring)
      travel.walk_to(place)
    }
    :dating(_) => dating.chalk_at(place)
    :reading => reading.chalk_at(place)
    :overlook | :rewinding(_) => {}
  }
}

pub fn cancel_pointer(event: PointerEvent) {
  @pointers.cancel(event)
  travel.let_go()
}

// A new canvas doesn't hear the lifting of a finger that came down on the last.
pub fn forget_pointers() { @pointers = gestures.Pointers.new() }

pub fn turn_wheel(event: PointerEvent) {
  event.prevent_default()
  lens.zoom_by(gestures.wheel(event, always_zooms: true).scale)
}
