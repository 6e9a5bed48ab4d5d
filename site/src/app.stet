import ./controls
import ./rules/ash
import ./rules/point { meter }
import ./scene { Scene }
import ./travel
import ./world

view Page() {
  <main class="dark" on.keydown={controls.press_key(event)} on.keyup={controls.release_key(event)}>
    <Scene/>
    <Whereabouts/>
  </main>
}

view Whereabouts() {
  live station = travel.explorer.station
  live here = world.glacier.tunnels.stations[@station].at

  <div class="whereabouts">
    <p class="depth">"{max(0, world.glacier.ice.depth_at(@here)) / meter} m down"</p>
    <p class="age">{ash.describe_age(world.glacier.ash, world.glacier.ice.year_at(@here))}</p>
  </div>
}
