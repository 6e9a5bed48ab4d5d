// The card at the foot of the screen while exploring.
import ./dating
import ./portrait { Portrait }
import ./progress
import ./travel

pub view Prompt() {
  <div class="prompt" role="status">
    if travel.in_sight.first() is some(relic) {
      <div class="panel sighting" key={relic}>
        <Portrait relic={relic}/>
        <div>
          <small>"Frozen in the wall"</small>
          <h2>{relic.heading()}</h2>
        </div>
        if progress.journal.has_traced(relic) {
          <button on.click={dating.examine(relic)}>"Rewind again"</button>
        } else {
          <button class="primary" on.click={dating.examine(relic)}>"Examine"</button>
        }
      </div>
    }
  </div>
}
