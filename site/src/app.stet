import ./controls
import ./dating { DatingPanel }
import ./mode
import ./prompt { Prompt }
import ./rewind_panel { RewindPanel }
import ./rules/ash
import ./rules/point { meter }
import ./scene { Scene }
import ./travel
import ./world

view Page() {
  <main class="dark" on.keydown={controls.press_key(event)} on.keyup={controls.release_key(event)}>
    <Scene/>
    match mode.current {
      :exploring => {
        <Whereabouts/>
        <Prompt/>
      }
      :dating(relic) => <DatingPanel find={world.glacier.find(relic)}/>
      :rewinding(relic) => <RewindPanel find={world.glacier.find(relic)}/>
    }
  </main>
}

view Whereabouts() {
  live here = world.glacier.tunnels.stations[travel.station].at

  <div class="panel whereabouts">
    <p class="depth">"{max(0, world.glacier.ice.depth_at(@here)) / meter} m down"</p>
    <p class="age">{ash.describe_age(world.glacier.ash, world.glacier.ice.year_at(@here))}</p>
  </div>
}
