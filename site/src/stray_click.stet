// A browser follows a tap with a click on whatever is under the finger by then, which may be a
// button that has only just appeared. So a touch that begins on the picture sends no click.
import browser

// A view says what counts as the picture by `data-touch={stray_click.withheld}`. Inside that, a
// button still gets its click, and so does anything that has `data-touch={stray_click.sent}`.
pub const withheld = "withheld"
pub const sent = "sent"

// Where the latest touch began, if that was on the picture.
var touch_target: Element? = none

task watch_touches {
  window.on_touchstart(start => @touch_target = picture_under(start))
}

fn picture_under(start: TouchEvent) -> Element? {
  target = try start.target?.as<Element>()
  marked = try target.closest("button, [data-touch]")
  if marked.get_attribute("data-touch") == withheld { target } else { none }
}

// This listens on the element itself, since nothing else hears the touch end if that has been
// removed.
task withhold_click {
  restart on @touch_target

  @touch_target?.on_touchend(end => if end.cancelable { end.prevent_default() })
}

// The click that was withheld would have moved the focus, which puts a phone's keyboard away. So
// this is called for each tap on the canvas.
pub fn move_focus(tap: PointerEvent) {
  if tap.touch or tap.pen { document.active_element?.as<HTMLElement>()?.blur() }
}
