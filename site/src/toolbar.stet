import icons { Icon }
import ./mode
import ./progress
import ./rules/expeditions { Relic }

pub view Toolbar() {
  <nav class="panel toolbar" aria-label="Tools">
    <button
      class="ghost icon"
      aria-label="Follow the water"
      data-tip="Follow the water to the next find"
      disabled={progress.is_finished}
      on.click={mode.follow_water()}
    >
      <Icon name={icons.footprints}/>
    </button>
    <button
      class="ghost icon"
      aria-label="Map"
      data-tip="Map"
      aria-pressed={mode.current == :map}
      on.click={mode.toggle_map()}
    >
      <Icon name={icons.map}/>
    </button>
    <button class="ghost" aria-label="Notebook" data-tip="Notebook" on.click={mode.open(:notebook)}>
      <Icon name={icons.book_open}/>
      "{progress.entries.count(entry => entry.is_traced)}/{Relic.all.size}"
    </button>
  </nav>
}
