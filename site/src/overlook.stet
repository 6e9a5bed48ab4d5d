// The view of the whole glacier with which a visit begins, and with which the search ends.
import icons { Icon }
import ./diary_page { TinScore }
import ./leaving { MoveOn }
import ./mode
import ./progress
import ./rules/expeditions { Relic }
import ./rules/glacier { glacier_count }
import ./rules/ledger
import ./sharing { CopyLink }
import ./stray_click
import ./world

pub view Overlook() {
  live arrival = leaving.arrival()

  // This covers the canvas, and counts as part of the picture.
  <div class="overlook" data-touch={stray_click.withheld}>
    <hgroup>
      <p><WhichGlacier/></p>
      <h1>"What the Glacier Kept"</h1>
    </hgroup>
    <div class="invitation">
      if @arrival.is_bad_link {
        <p class="bad-link" role="alert">"That link doesn't name a glacier."</p>
      }
      if progress.is_finished {
        <Ending/>
      } else {
        <Beginning is_replacement={progress.is_replacement or @arrival.was_unreadable}/>
      }
    </div>
  </div>
}

view Beginning(is_replacement: Bool) {
  <p>
    "Five expeditions crossed this ice in three centuries, and lost {Relic.all.size} things on it. "
    "The snow buried them, and the glacier has been carrying them downhill ever since."
  </p>
  if is_replacement {
    <p class="unread" role="alert">"Your saved game couldn't be read, so this is a new one."</p>
  }
  <div class="row">
    <button class="primary" autofocus on.click={mode.enter(:exploring)}>
      <Icon name={icons.flashlight}/>
      if progress.entries.is_empty() { "Light the lamp" } else { "Carry on" }
    </button>
  </div>
}

view Ending() {
  live lines = ledger.lines(world.glacier, progress.entries)

  <p>
    "You've traced everything back to the summer that it was lost. "
    <span class="score">"{ledger.summary(@lines)}."</span>
    <TinScore/>
  </p>
  <div class="row choices">
    <button class="primary" autofocus on.click={mode.open(:notebook)}>"Read the notebook"</button>
    <button on.click={mode.enter(:exploring)}>"Back to the tunnels"</button>
    <MoveOn/>
    <CopyLink key={world.number}/>
  </div>
}

pub view WhichGlacier() { "Glacier {world.number} of {glacier_count}" }
