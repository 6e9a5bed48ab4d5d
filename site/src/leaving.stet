// Moving on to another glacier, in order or by a link, and asking first if that would lose finds.
import widgets/dialog
import ./address
import ./progress
import ./rules/glacier { GlacierNumber }
import ./rules/journal { Destination }
import ./rules/links
import ./world

pub view MoveOn() {
  <button on.click={await move_on(:next)}>"Try another glacier"</button>
}

// Follows any link that the page was opened by, and keeps what the first screen has to say of it.
pub helper arrival() {
  // This has the glacier that a bad link left the person in, so that the next doesn't speak of it.
  var bad_link_in: GlacierNumber? = none
  pub live is_bad_link = @bad_link_in == world.number

  // A link saves its new game at once, before the person could read that their old one is damaged.
  pub var was_unreadable = false

  task follow_link {
    value = address.take_link() else return
    @was_unreadable = progress.is_replacement
    match links.named_by(value) {
      some(linked) => if linked != world.number { await move_on(:linked(linked)) }
      none => @bad_link_in = world.number
    }
  }
}

fn move_on(to: Destination) {
  number = world.number

  // This tab's notebook may be out of date, so only the save can say that there's nothing to lose.
  if progress.try_to_leave(number, to, given_up: none) != :refused { return }

  // Another tab may begin a new game while the question is open.
  asked_about = progress.journal.game()
  is_sure = await dialog.confirm(
    "Leave this glacier?",
    detail: match to {
      :next => "The next has new folds, tunnels and dates, and your notebook will start empty."
      :linked(linked) => "This link leads to glacier {linked}. Your finds in glacier {number} will be lost, and your notebook will start empty."
    },
    accept: "Leave",
    decline: "Stay",
    is_destructive: true,
  )

  if is_sure { _ = progress.try_to_leave(number, to, given_up: asked_about) }
}
