import icons { Icon }
import ./mode
import ./progress
import ./travel

pub view Toolbar() {
  <nav class="panel toolbar" aria-label="Tools">
    <button
      class="ghost icon"
      aria-label="Follow the water"
      data-tip="Follow the water to the next find"
      disabled={progress.is_finished}
      on.click={travel.follow_water()}
    >
      <Icon name={icons.footprints}/>
    </button>
    <button
      class="ghost icon"
      aria-label="Map"
      data-tip="Map"
      aria-pressed={mode.current == :map}
      on.click={mode.toggle_map()}
    >
      <Icon name={icons.map}/>
    </button>
  </nav>
}
