// What's shown round the edges of the picture while exploring.
import icons { Icon }
import ./clues
import ./dating
import ./portrait { Portrait }
import ./progress
import ./reading
import ./rules/ash
import ./rules/expeditions { Relic }
import ./rules/guide
import ./rules/point { meter }
import ./travel
import ./world

pub view Whereabouts() {
  live here = world.glacier.tunnels.stations[travel.station].at

  <div class="panel whereabouts">
    <div class="distances">
      <p class="depth">"{max(0, world.glacier.ice.depth_at(@here)) / meter} m down"</p>
      <p class="along">"{@here.x / meter} m along"</p>
    </div>
    <p class="age">{ash.describe_age(world.glacier.ash, world.glacier.ice.year_at(@here))}</p>
    <button class="small" data-tip="Count layers here" data-tip-keys="R" on.click={reading.begin()}>
      <Icon name={icons.pencil}/>
      "Read the wall"
    </button>
  </div>
}

pub view Prompt() {
  <div class="prompt" role="status">
    if travel.sighting is some(relic) and not progress.journal.has_traced(relic) {
      <Sighting relic={relic} key={relic}/>
    } else {
      if guide.advice(progress.journal, clues.earned.size) is some(advice) {
        <p class="panel advice">{advice}</p>
      }
      if travel.sighting is some(relic) { <Sighting relic={relic} key={relic}/> }
    }
  </div>
}

view Sighting(relic: Relic) {
  live is_traced = progress.journal.has_traced(relic)

  <div class="panel sighting">
    <Portrait item={:relic(relic)}/>
    <div>
      <small>
        if @is_traced {
          "Lost in {world.glacier.find(relic).origin.year}"
        } else {
          "Frozen in the wall"
        }
      </small>
      <h2>{relic.heading()}</h2>
    </div>
    <button class.primary={not @is_traced} on.click={dating.examine(relic)}>
      if @is_traced { "Rewind again" } else { "Examine" }
    </button>
  </div>
}
