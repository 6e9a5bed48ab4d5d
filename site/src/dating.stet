// Dating a find, by chalking off the layers between it and the nearest band of ash.
import icons { Icon }
import ./chimes
import ./mode
import ./portrait { Portrait }
import ./progress
import ./rewinding
import ./rules/ash { AshBand }
import ./rules/expeditions { Relic }
import ./rules/finds { Find }
import ./rules/guesses
import ./rules/point { meter }
import ./rules/snow { first_year, present }
import ./rules/vector { Vector }
import ./step_back { StepBack }
import ./travel
import ./world

const most_chalk_marks = 30

// The chalk is at `along` meters, and has got from the band as far as the layer of `year`.
pub data Tally { band: AshBand, along: F64, year: Int }

pub var tally: Tally? = none

// Something that has been traced has no date left to guess, so it goes straight to its rewind.
pub fn examine(relic: Relic) {
  if progress.journal.has_traced(relic) { return rewinding.start(relic, none) }
  find = world.glacier.find(relic)
  at = Vector.at(find.at)
  band = ash.nearest(world.glacier.ash, find.origin.year)

  // The marks go to one side, away from the explorer, so a layer has to be followed round its bend.
  along = if travel.position.x > at.x { at.x - 2.6 } else { at.x + 2.6 }
  @tally = Tally { band, along, year: band.year }
  travel.look_at(at)
  mode.enter(:dating(relic))
}

fn chalk_to(wanted: Int) {
  counted = @tally else return
  ash_year = counted.band.year
  year = wanted.clamp(ash_year - most_chalk_marks, min(present, ash_year + most_chalk_marks))
  if year == counted.year { return }
  @tally = Tally { ..counted, year }
  chimes.chalked(year - ash_year)
}

pub fn chalk_at(place: Vector) { chalk_to(world.glacier.ice.year_at(place.point())) }

pub fn count(layers_up: Int) {
  if @tally is some(tally) { chalk_to(tally.year + layers_up) }
}

pub view DatingPanel(find: Find) {
  <section class="panel side" aria-label="Dating a find">
    <header>
      <Portrait item={:relic(find.relic)}/>
      <div>
        <small>"Frozen {world.glacier.ice.depth_at(find.at) / meter} m down"</small>
        <h2>{find.relic.heading()}</h2>
      </div>
      <StepBack/>
    </header>
    if @tally is some(counted) {
      <p>
        "The nearest ash fell in " <strong>"{counted.band.year}"</strong>
        ", from {counted.band.volcano.title}. Each stripe is one year, and higher ones are later. "
        "Count your way to the dotted one."
      </p>
      <div class="counter">
        <button class="icon" aria-label="Count one layer up" on.click={count(1)}>
          <Icon name={icons.chevron_up}/>
        </button>
        <button class="icon" aria-label="Count one layer down" on.click={count(-1)}>
          <Icon name={icons.chevron_down}/>
        </button>
        <p role="status">
          <span class="count">{ash.describe_count_from(counted.band, counted.year)}</span>
          // Someone who can't see the wall needs to be told when they've counted far enough.
          if counted.year == find.origin.year {
            <span class="sr-only">", in the same layer as the {find.relic.title}"</span>
          }
        </p>
      </div>
    }
    <GuessForm relic={find.relic}/>
  </section>
}

view GuessForm(relic: Relic) {
  var typed = ""
  var is_refused = false

  // On a touch screen, focusing the field would bring up a keyboard over the layers.
  var is_touch_screen = Window.matches_media("(pointer: coarse)")

  fn submit() {
    guess = guesses.read_year(@typed)
    @is_refused = guess is none and not @typed.is_blank()
    if not @is_refused { rewinding.start(relic, guess) }
  }

  <form class="guess" on.submit={submit()}>
    <label>
      "The year it was lost"
      <input
        inputmode="numeric"
        autocomplete="off"
        autofocus={not @is_touch_screen}
        aria-invalid={@is_refused}
        value={edit @typed}
        on.input={@is_refused = false}
      />
    </label>
    <button class="primary">
      <Icon name={icons.rewind}/>
      if @typed.is_blank() { "Just rewind" } else { "Rewind to check" }
    </button>
    if @is_refused {
      <p class="danger" role="alert">
        "Give a year from {first_year} to {present}, or leave it blank."
      </p>
    }
  </form>
}
