// Reading the wall anywhere in the tunnels, with a chalk that tells its meter and its layer, and
// cutting it for a tin.
import icons { Icon }
import ./chimes
import ./mode
import ./progress
import ./rewinding
import ./rules/ash
import ./rules/vector { Vector }
import ./rules/wall { Wall }
import ./step_back { StepBack }
import ./travel
import ./world

pub var wall: Wall? = none

// Whether a cut has missed since the chalk last moved.
var has_missed = false

pub live chalk_place = @wall.map(it => Vector.at(it.chalk.place(world.glacier.ice)))

// A step that has been started is finished, so the wall is read from where the explorer stops.
pub fn begin() {
  @wall = Wall(world.glacier.ice, world.glacier.tunnels.stations[travel.explorer.next_stop()].at)
  @has_missed = false
  mode.enter(:reading)
}

fn move_chalk(make_move: fn(edit Wall)) {
  before = @wall else return
  var moved = before
  make_move(edit moved)
  if moved == before { return }
  (@wall, @has_missed) = (moved, false)
  travel.look_at(Vector.at(moved.chalk.place(world.glacier.ice)))
  chimes.chalked(moved.chalk.year - ash.nearest(world.glacier.ash, moved.chalk.year).year)
}

pub fn chalk_at(place: Vector) {
  move_chalk(wall => wall.tap(world.glacier.ice, place.point()))
}

pub fn step(meters: Int, layers_up: Int) {
  move_chalk(
    wall => wall.move_chalk(
      world.glacier.ice,
      wall.chalk.meters + meters,
      wall.chalk.year + layers_up,
    )
  )
}

// The journal judges the cut, since another tab may have changed what there is to find.
fn cut() {
  chalk = @wall?.chalk else return
  already_seen = copy progress.journal.tins
  match progress.cut(world.number, chalk, world.tins) {
    :too_late => {}
    // This tab may not have heard that another got there first, and then the tin is still news.
    :struck(party) if not already_seen.has(party) => {
      @has_missed = false
      chimes.found()
      rewinding.start_tin(party)
    }
    else => @has_missed = true
  }
}

pub view WallPanel() {
  chalk = @wall?.chalk else return

  <section class="panel side wall" aria-label="Reading the wall">
    <header>
      <div role="status">
        <h2 class="along">"{chalk.meters} m along"</h2>
        <p class="count">{ash.describe_count(world.glacier.ash, chalk.year)}</p>
      </div>
      <StepBack/>
    </header>
    <div class="counter">
      <button class="icon" aria-label="One layer up" on.click={step(0, 1)}>
        <Icon name={icons.chevron_up}/>
      </button>
      <button class="icon" aria-label="One layer down" on.click={step(0, -1)}>
        <Icon name={icons.chevron_down}/>
      </button>
      <button class="icon" aria-label="One meter back" on.click={step(-1, 0)}>
        <Icon name={icons.chevron_left}/>
      </button>
      <button class="icon" aria-label="One meter on" on.click={step(1, 0)}>
        <Icon name={icons.chevron_right}/>
      </button>
    </div>
    <p class="muted">
      "Each stripe is one year, and higher ones are later. Tap the ice to chalk it."
    </p>
    if progress.journal.can_cut() {
      <footer>
        <button class="primary" on.click={cut()}><Icon name={icons.pickaxe}/>"Cut here"</button>
        // Each miss gets a new element, so that a second in the same place is noticed too.
        <p class="miss" role="status">
          if @has_missed {
            <span key={progress.journal.cuts}>"You find nothing."</span>
          }
        </p>
      </footer>
    }
  </section>
}
