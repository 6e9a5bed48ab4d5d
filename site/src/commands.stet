// The keyboard's shortcuts, and the help sheet that lists them.
import icons { Icon }
import widgets/dialog
import widgets/shortcuts { Command }
import ./dating
import ./keyboard
import ./mode
import ./reading
import ./travel

type Order = examine | read_wall | follow_water | map | notebook | step_back | help

// If this were a constant, the prover would get stuck on its keys in the page's claims.
live all_commands: List<Command<Order>> = [
  Command { id: :examine, label: "Examine what's in sight", keys: "e" },
  Command { id: :read_wall, label: "Read the wall", keys: "r" },
  Command { id: :follow_water, label: "Follow the water to the next find", keys: "f" },
  Command { id: :map, label: "Map", keys: "m" },
  Command { id: :notebook, label: "Notebook", keys: "n" },
  Command { id: :step_back, label: "Back to the tunnels", keys: "escape" },
  Command { id: :help, label: "Help", keys: "?" },
]

table applies(order: Order, now: mode.Mode) -> Bool {
  :examine or :read_wall | :exploring         => true
  :follow_water or :map  | :exploring or :map => true
  :notebook or :help     | _                  => true
  :step_back             | _                  => true
  _                      | _                  => false
}

var listener = shortcuts.Listener()

pub fn press_key(event: KeyEvent) {
  available = @all_commands.filter(command => applies(command.id, mode.current))
  order = @listener.press(event, available) else return keyboard.press(event)
  if event.repeat { return }
  match order {
    :examine => if travel.sighting is some(relic) { dating.examine(relic) }
    :read_wall => reading.begin()
    :follow_water => mode.follow_water()
    :map => mode.toggle_map()
    :notebook => mode.open(:notebook)
    :step_back => mode.enter(:exploring)
    :help => mode.open(:help)
  }
}

pub view Help(on.close) {
  <dialog.Dialog class="help" aria-label="Help" on.close={on.close()}>
    <header>
      <h2>"Reading the ice"</h2>
      <button class="ghost icon" aria-label="Close" on.click={on.close()}>
        <Icon name={icons.x}/>
      </button>
    </header>
    <ol>
      <li>
        <b>"Walk. "</b>
        "Click or tap a tunnel, drag, or hold the arrow keys or WASD. The lamp follows the "
        "pointer, and the wheel, a pinch, or + and − zoom, as they do while you count."
      </li>
      <li>
        <b>"Count. "</b>
        "Each stripe is one year's snow, and each dark band is ash from an eruption of known date. "
        "Beside a find, tap a layer or press ↑ and ↓ to chalk your count."
      </li>
      <li>
        <b>"Rewind. "</b>
        "The years run backward until the find is on the surface, where you meet whoever lost it."
      </li>
      <li>
        <b>"Search. "</b>
        "Their other things went the same way. The map shows the stretch of ice that holds each."
      </li>
      <li>
        <b>"Work out where. "</b>
        "Trace all four of a party's things, and their diary says where they buried a tin in their "
        "last summer. Things lost in one summer share a layer, and are carried equally far. So find "
        "that summer in the ledger, and add its “Carried” to the diary's meters."
      </li>
      <li>
        <b>"Cut. "</b>
        "Walk to that place, read the wall, and bring the chalk to that meter in that summer's "
        "layer. After three misses in a row, the notebook shows the working."
      </li>
    </ol>
    <shortcuts.Sheet commands={@all_commands}/>
  </dialog.Dialog>
}
