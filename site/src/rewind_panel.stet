// What's said while a find or a tin is rewound, and its story once it has reached the surface.
import ./clues
import ./diary_page { DiaryPage }
import ./mode
import ./portrait { Portrait }
import ./progress
import ./rewinding
import ./rules/expeditions { Expedition, Item }
import ./rules/finds { Find }
import ./rules/guesses
import ./rules/hints { Precision }
import ./rules/ledger
import ./rules/point { meter }
import ./rules/snow { present }
import ./rules/tins { Tin }
import ./step_back { StepBack }
import ./world

pub view RewindPanel(item: Item) {
  <p class="calendar" aria-hidden="true">"{rewinding.whole_year}"</p>
  <section class="panel side" aria-label="Rewinding a find">
    <header>
      <Portrait item={item}/>
      <div>
        if rewinding.has_surfaced {
          <small style.color={item.expedition().color}>{item.expedition().title}</small>
        } else {
          <small>"Rising through the years"</small>
        }
        <h2>{item.heading()}</h2>
      </div>
      <StepBack/>
    </header>
    if rewinding.has_surfaced {
      match item {
        :relic(relic) if rewinding.is_at_surface => <Story find={world.glacier.find(relic)}/>
        :relic(relic) => <Companions expedition={relic.expedition}/>
        :tin(expedition) => <Letter tin={world.tin(expedition)}/>
      }
      <Timeline/>
    } else {
      <p class="muted">"The snow lifts off, a year at a time, and the ice runs back uphill."</p>
      <button autofocus on.click={rewinding.go_to(rewinding.year_lost)}>
        "Skip to the surface"
      </button>
    }
  </section>
}

view Story(find: Find) {
  live line = ledger.line_for(world.glacier, find, progress.journal.entry(find.relic)?.guess)

  <p class="muted">{find.relic.expedition.story()}</p>
  <blockquote>{find.relic.note()}</blockquote>
  <p class="facts" role="status">
    <strong>"Lost in {@line.lost}. "</strong>
    "{guesses.verdict(@line.guess, @line.lost)} The ice has carried it {@line.carried} m, "
    "and buried it {@line.depth} m deep."
  </p>
}

view Letter(tin: Tin) {
  <p class="muted">"There's a letter inside."</p>
  <blockquote>{tin.expedition.letter()}</blockquote>
  <p class="facts" role="status">
    <strong>"Buried in {tin.origin.year}, {tin.meters_from_head()} m from the head. "</strong>
    "The ice has carried it {ledger.meters_carried(tin.origin, tin.at)} m."
  </p>
}

view Companions(expedition: Expedition) {
  live missing = clues.earned.count(hint => hint.relic.expedition == expedition)
  live precision = hints.precision_for(world.glacier, progress.entries, expedition)

  <div class="companions" role="status">
    if progress.journal.has_finished(expedition) {
      <p>"You've traced all that they lost."</p>
      <blockquote>{expedition.ending()}</blockquote>
    } else if @missing == 0 {
      <p>"You've found all that they lost. Rewind the rest to learn how their story ends."</p>
    } else {
      <p>
        "The ice took " <strong>{@missing.with_noun("more thing", "more things")}</strong>
        " from their trail. Look for a glimmer in the walls, wherever a "
        <span style.color={expedition.color}>"colored stretch"</span>
        " comes to rest."
      </p>
      <p class="muted">
        if @precision == :close {
          "An exact date has narrowed the search to {Precision.close.length / meter} m."
        } else {
          "Date one of their things exactly, and the search narrows from "
          "{Precision.rough.length / meter} m to {Precision.close.length / meter} m."
        }
      </p>
    }
  </div>
  if progress.journal.has_finished(expedition) { <DiaryPage expedition={expedition}/> }
}

view Timeline() {
  live next_step = if not rewinding.is_back {
    "Let the years pass"
  } else if progress.is_finished {
    "See all that you've traced"
  } else {
    "Back to the tunnels"
  }

  fn go_on() {
    if not rewinding.is_back { return rewinding.let_years_pass() }
    mode.enter(if progress.is_finished { :overlook } else { :exploring })
  }

  <footer>
    <input
      type="range"
      aria-label="Year"
      min={rewinding.year_lost}
      max={present}
      value={rewinding.whole_year}
      on.input={rewinding.go_to(value)}
    />
    <button class="primary" autofocus on.click={go_on()}>{@next_step}</button>
  </footer>
}
