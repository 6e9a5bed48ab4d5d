import icons { Icon }
import ./chimes
import ./mode
import ./progress
import ./rules/expeditions { Relic }

pub view Toolbar() {
  live sound_label = if chimes.is_muted { "Turn the sound on" } else { "Turn the sound off" }

  <nav class="panel toolbar" aria-label="Tools">
    <button
      class="ghost icon"
      aria-label="Follow the water"
      data-tip="Follow the water to the next find"
      data-tip-keys="F"
      disabled={progress.is_finished}
      on.click={mode.follow_water()}
    >
      <Icon name={icons.footprints}/>
    </button>
    <button
      class="ghost icon"
      aria-label="Map"
      data-tip="Map"
      data-tip-keys="M"
      aria-pressed={mode.current == :map}
      on.click={mode.toggle_map()}
    >
      <Icon name={icons.map}/>
    </button>
    <button
      class="ghost"
      aria-label="Notebook"
      data-tip="Notebook"
      data-tip-keys="N"
      on.click={mode.open(:notebook)}
    >
      <Icon name={icons.book_open}/>
      <span class="traced">
        "{progress.entries.count(entry => entry.is_traced)}/{Relic.all.size}"
      </span>
    </button>
    <button
      class="ghost icon"
      aria-label={@sound_label}
      data-tip={@sound_label}
      on.click={chimes.toggle()}
    >
      <Icon name={if chimes.is_muted { icons.volume_x } else { icons.volume_2 }}/>
    </button>
    <button
      class="ghost icon"
      aria-label="Help"
      data-tip="Help"
      data-tip-keys="?"
      on.click={mode.open(:help)}
    >
      <Icon name={icons.circle_question_mark}/>
    </button>
  </nav>
}
