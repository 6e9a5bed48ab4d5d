// The view of the whole glacier with which a visit begins, and with which the search ends.
import icons { Icon }
import widgets/dialog
import ./diary_page { TinScore }
import ./mode
import ./progress
import ./rules/expeditions { Relic }
import ./rules/glacier { glacier_count }
import ./rules/ledger
import ./world

pub view Overlook() {
  <div class="overlook">
    <hgroup>
      <p><WhichGlacier/></p>
      <h1>"What the Glacier Kept"</h1>
    </hgroup>
    <div class="invitation">
      if progress.is_finished { <Ending/> } else { <Beginning/> }
    </div>
  </div>
}

view Beginning() {
  <p>
    "Five expeditions crossed this ice in three centuries, and lost {Relic.all.size} things on it. "
    "The snow buried them, and the glacier has been carrying them downhill ever since."
  </p>
  if progress.is_replacement {
    <p class="unread" role="alert">"Your saved game couldn't be read, so this is a new one."</p>
  }
  <div class="row">
    <button class="primary" autofocus on.click={mode.enter(:exploring)}>
      <Icon name={icons.flashlight}/>
      if progress.entries.is_empty() { "Light the lamp" } else { "Carry on" }
    </button>
  </div>
}

view Ending() {
  live lines = ledger.lines(world.glacier, progress.entries)

  <p>
    "You've traced everything back to the summer that it was lost. "
    <span class="score">"{ledger.summary(@lines)}."</span>
    <TinScore/>
  </p>
  <div class="row">
    <button class="primary" autofocus on.click={mode.open(:notebook)}>"Read the notebook"</button>
    <button on.click={mode.enter(:exploring)}>"Back to the tunnels"</button>
    <MoveOn/>
  </div>
}

pub view WhichGlacier() { "Glacier {world.number} of {glacier_count}" }

pub view MoveOn() {
  <button on.click={await move_on()}>"Try another glacier"</button>
}

fn move_on() {
  number = world.number

  // This tab's notebook may be out of date, so only the save can say that there's nothing to lose.
  if progress.move_on(number, :next) { return }
  is_sure = await dialog.confirm(
    "Leave this glacier?",
    detail: "The next has new folds, tunnels and dates, and your notebook will start empty.",
    accept: "Leave",
    decline: "Stay",
    is_destructive: true,
  )

  if is_sure { _ = progress.move_on(number, :next, is_agreed: true) }
}
