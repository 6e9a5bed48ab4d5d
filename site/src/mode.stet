// What the person is doing, which decides where the camera looks and which panel is shown.
import ./rules/expeditions { Relic }
import ./travel

pub type Mode = exploring | map | dating(Relic) | rewinding(Relic)

pub var current = Mode.exploring

pub fn enter(next: Mode) {
  travel.halt()
  @current = next
}

pub fn toggle_map() {
  enter(if @current == :map { :exploring } else { :map })
}
