// The keys that aren't shortcuts. The arrows and WASD walk, move the chalk or pan the map, and the
// + and - keys zoom. commands.stet sees each key first, and passes on those that it has no use for.
import browser
import ./dating
import ./lens
import ./mode
import ./reading
import ./rules/vector { Vector }
import ./travel

// Keys are known by where they are, so W, A, S and D keep their places in any layout. A shortcut
// comes first, though, so on Dvorak the key in the place of D, which types E, doesn't walk.
table direction_of(code: Str) -> Vector? {
  "ArrowLeft" or "KeyA"  => Vector { x: -1.0 }
  "ArrowRight" or "KeyD" => Vector { x: 1.0 }
  "ArrowUp" or "KeyW"    => Vector { y: -1.0 }
  "ArrowDown" or "KeyS"  => Vector { y: 1.0 }
  else                   => none
}

// These aren't shortcuts, since + needs Shift on some keyboards and not on others.
table zoom_of(key: Str) -> F64? {
  "+" or "=" => 1.25
  "-"        => 0.8
  else       => none
}

var held_keys = Map<Text, Vector>()

pub fn press(event: KeyEvent) {
  if event.ctrl or event.meta or event.alt { return }

  // The year's field has no use for + and -, or for the up and down arrows, so they still zoom and
  // count layers.
  if zoom_of(event.key) is some(factor) {
    lens.zoom_by(factor)
    return event.prevent_default()
  }

  if event.in_text_field and event.code is not "ArrowUp" | "ArrowDown" { return }
  direction = direction_of(event.code) else return
  match mode.current {
    // A key that's held past a new find has to be pressed again.
    :exploring if not event.repeat => {
      @held_keys[event.code] = direction
      steer_by_keys()
    }
    :exploring => {}
    :dating(_) => dating.count(-direction.y.to_int_clamped())
    :reading => reading.step(direction.x.to_int_clamped(), -direction.y.to_int_clamped())
    :map => lens.pan_map(-40.0 * direction.x)
    :overlook | :rewinding(_) => return
  }

  event.prevent_default()
}

// The keys that are still held only take over if nothing has stopped the explorer meanwhile.
pub fn release(event: KeyEvent) {
  was_held = @held_keys.swap_remove(event.code) is not none
  if was_held and travel.is_pulled { steer_by_keys() }
}

fn steer_by_keys() {
  var total = Vector {}
  for _, direction in @held_keys { total = total + direction }
  if @held_keys.is_empty() { travel.let_go() } else { travel.steer(total) }
}

// A key that's let go while another window has the focus is never reported.
fn release_all() {
  @held_keys = Map()
  travel.let_go()
}

task release_on_blur {
  loop {
    await Window.wait_for(["blur"])
    release_all()
  }
}

task release_under_sheet {
  restart on mode.sheet

  release_all()
}
