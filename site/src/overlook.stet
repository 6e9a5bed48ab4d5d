// The view of the whole glacier with which a visit begins, and with which the search ends.
import icons { Icon }
import widgets/dialog
import ./address
import ./diary_page { TinScore }
import ./mode
import ./progress
import ./rules/expeditions { Relic }
import ./rules/glacier { GlacierNumber, glacier_count }
import ./rules/journal { Destination }
import ./rules/ledger
import ./rules/links
import ./sharing { CopyLink }
import ./world

pub view Overlook() {
  // This has the glacier that a bad link left the person in, so that the next doesn't speak of it.
  var bad_link_in: GlacierNumber? = none

  // A link saves its new game at once, before the person could read that their old one is damaged.
  var was_unreadable = false

  task arrive {
    value = address.take_link() else return
    @was_unreadable = progress.is_replacement
    if not await follow_link(value) { @bad_link_in = world.number }
  }

  <div class="overlook">
    <hgroup>
      <p><WhichGlacier/></p>
      <h1>"What the Glacier Kept"</h1>
    </hgroup>
    <div class="invitation">
      if @bad_link_in == world.number {
        <p class="bad-link" role="alert">"That link doesn't name a glacier."</p>
      }
      if progress.is_finished {
        <Ending/>
      } else {
        <Beginning is_replacement={progress.is_replacement or @was_unreadable}/>
      }
    </div>
  </div>
}

view Beginning(is_replacement: Bool) {
  <p>
    "Five expeditions crossed this ice in three centuries, and lost {Relic.all.size} things on it. "
    "The snow buried them, and the glacier has been carrying them downhill ever since."
  </p>
  if is_replacement {
    <p class="unread" role="alert">"Your saved game couldn't be read, so this is a new one."</p>
  }
  <div class="row">
    <button class="primary" autofocus on.click={mode.enter(:exploring)}>
      <Icon name={icons.flashlight}/>
      if progress.entries.is_empty() { "Light the lamp" } else { "Carry on" }
    </button>
  </div>
}

view Ending() {
  live lines = ledger.lines(world.glacier, progress.entries)

  <p>
    "You've traced everything back to the summer that it was lost. "
    <span class="score">"{ledger.summary(@lines)}."</span>
    <TinScore/>
  </p>
  <div class="row choices">
    <button class="primary" autofocus on.click={mode.open(:notebook)}>"Read the notebook"</button>
    <button on.click={mode.enter(:exploring)}>"Back to the tunnels"</button>
    <MoveOn/>
    <CopyLink key={world.number}/>
  </div>
}

pub view WhichGlacier() { "Glacier {world.number} of {glacier_count}" }

pub view MoveOn() {
  <button on.click={await move_on(:next)}>"Try another glacier"</button>
}

// It returns whether the link names a glacier.
fn follow_link(value: Str) -> Bool {
  linked = links.named_by(value) else return false
  if linked != world.number { await move_on(:linked(linked)) }
  true
}

fn move_on(to: Destination) {
  number = world.number

  // This tab's notebook may be out of date, so only the save can say that there's nothing to lose.
  if progress.move_on(number, to) { return }

  // Another tab may begin a new game while the question is open.
  asked_about = progress.journal.game()
  is_sure = await dialog.confirm(
    "Leave this glacier?",
    detail: match to {
      :next => "The next has new folds, tunnels and dates, and your notebook will start empty."
      :linked(linked) => "This link leads to glacier {linked}. Your finds in glacier {number} will be lost, and your notebook will start empty."
    },
    accept: "Leave",
    decline: "Stay",
    is_destructive: true,
  )

  if is_sure { _ = progress.move_on(number, to, given_up: asked_about) }
}
