import icons { Icon }
import ./mode
import ./progress
import ./rules/expeditions { Relic }

pub view Toolbar() {
  <nav class="panel toolbar" aria-label="Tools">
    <button
      class="ghost icon"
      aria-label="Follow the water"
      data-tip="Follow the water to the next find"
      data-tip-keys="F"
      disabled={progress.is_finished}
      on.click={mode.follow_water()}
    >
      <Icon name={icons.footprints}/>
    </button>
    <button
      class="ghost icon"
      aria-label="Map"
      data-tip="Map"
      data-tip-keys="M"
      aria-pressed={mode.current == :map}
      on.click={mode.toggle_map()}
    >
      <Icon name={icons.map}/>
    </button>
    <button
      class="ghost"
      aria-label="Notebook"
      data-tip="Notebook"
      data-tip-keys="N"
      on.click={mode.open(:notebook)}
    >
      <Icon name={icons.book_open}/>
      <span class="traced">
        "{progress.entries.count(entry => entry.is_traced)}/{Relic.all.size}"
      </span>
    </button>
    <button
      class="ghost icon"
      aria-label="Help"
      data-tip="Help"
      data-tip-keys="?"
      on.click={mode.open(:help)}
    >
      <Icon name={icons.circle_question_mark}/>
    </button>
  </nav>
}
