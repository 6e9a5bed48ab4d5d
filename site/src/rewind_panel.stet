// What's said while a find is rewound, and its story once it has reached the surface.
import icons { Icon }
import ./mode
import ./portrait { Portrait }
import ./progress
import ./rewinding
import ./rules/finds { Find }
import ./rules/point { meter }
import ./rules/snow { present }
import ./rules/track
import ./world

pub view RewindPanel(find: Find) {
  <p class="calendar" aria-hidden="true">"{rewinding.whole_year}"</p>
  <section class="panel side" aria-label="Rewinding a find">
    <header>
      <Portrait relic={find.relic}/>
      <div>
        if rewinding.has_surfaced {
          <small style.color={find.relic.expedition.color}>{find.relic.expedition.title}</small>
        } else {
          <small>"Rising through the years"</small>
        }
        <h2>{find.relic.heading()}</h2>
      </div>
      <button class="ghost icon end" aria-label="Step back" on.click={mode.enter(:exploring)}>
        <Icon name={icons.x}/>
      </button>
    </header>
    if rewinding.has_surfaced {
      <Story find={find}/>
    } else {
      <p class="muted">"The snow lifts off, a year at a time, and the ice runs back uphill."</p>
      <button autofocus on.click={rewinding.go_to(rewinding.year_lost)}>
        "Skip to the surface"
      </button>
    }
  </section>
}

view Story(find: Find) {
  live guess = progress.journal.entry(find.relic)?.guess
  live carried = (find.at.x - rewinding.parcels[0].along) / meter

  <p class="muted">{find.relic.expedition.story()}</p>
  <blockquote>{find.relic.note()}</blockquote>
  <p class="facts" role="status">
    <strong>"Lost in {rewinding.year_lost}. "</strong>
    "{track.verdict(@guess, rewinding.year_lost)} The ice has carried it {@carried} m, "
    "and buried it {world.glacier.ice.depth_at(find.at) / meter} m deep."
  </p>
  <footer>
    <input
      type="range"
      aria-label="Year"
      min={rewinding.year_lost}
      max={present}
      value={rewinding.whole_year}
      on.input={rewinding.go_to(value)}
    />
    <button
      class="primary"
      autofocus
      on.click={if rewinding.is_back { mode.enter(:exploring) } else { rewinding.let_years_pass() }}
    >
      if rewinding.is_back { "Back to the tunnels" } else { "Let the years pass" }
    </button>
  </footer>
}
