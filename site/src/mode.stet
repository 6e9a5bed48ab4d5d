// What the person is doing, which decides where the camera looks and which panel is shown.
import ./controls
import ./rules/expeditions { Relic }
import ./travel

pub type Mode = exploring | map | dating(Relic) | rewinding(Relic)

pub var current = Mode.exploring

// These open over whatever is going on.
pub type Sheet = notebook

pub var sheet: Sheet? = none

pub fn open(wanted: Sheet) {
  controls.release_all()
  @sheet = wanted
}

pub fn close_sheet() { @sheet = none }

pub fn enter(next: Mode) {
  travel.halt()
  @current = next
}

pub fn toggle_map() {
  enter(if @current == :map { :exploring } else { :map })
}
