// What the person is doing, which decides where the camera looks and which panel is shown.
import ./progress
import ./rules/expeditions { Item, Relic }
import ./travel
import ./world

pub type Mode = overlook | exploring | map | dating(Relic) | reading | rewinding(Item)

pub var current = Mode.overlook

pub live is_counting = @current is :dating(_) | :reading

// These open over whatever is going on.
pub type Sheet = notebook | help

pub var sheet: Sheet? = none

pub fn open(wanted: Sheet) { @sheet = wanted }

pub fn close_sheet() { @sheet = none }

pub fn enter(next: Mode) {
  travel.halt()
  @current = next
}

pub fn toggle_map() {
  enter(if @current == :map { :exploring } else { :map })
}

pub fn follow_water() {
  enter(:exploring)
  travel.follow_water()
}

// This tab or another may move the journal on to a new glacier.
task follow_journal {
  restart on progress.journal.glacier

  if progress.journal.glacier == world.number { return }
  world.change_to(progress.journal.glacier)
  travel.return_to_saved_place()
  close_sheet()
  enter(:overlook)
}
