// A small chart of the whole glacier, which opens the map.
import ./clues
import ./mode
import ./progress
import ./rules/column { bed_burial }
import ./rules/vector { Vector }
import ./travel
import ./world

const left_edge = 90.0
const right_edge = 612.0

fn path(points: [Vector]) -> Text {
  "M" + points.map(point => "{point.x.to_fixed(1)} {point.y.to_fixed(1)}").join("L")
}

fn outline() -> Text {
  surface = world.section.stretch(left_edge, right_edge, 0, stride: 16)
  bed = world.section.stretch(left_edge, right_edge, bed_burial, stride: 16)
  path(surface + bed.reversed()) + "z"
}

fn tunnel_lines() -> Text {
  stations = world.glacier.tunnels.stations
  stations
    .map(station => path([Vector.at(stations[station.parent].at), Vector.at(station.at)]))
    .join("")
}

pub view Chart() {
  live ice = outline()
  live tunnels = tunnel_lines()
  live here = Vector.at(world.glacier.tunnels.stations[travel.station].at)

  <button class="plain panel chart" aria-label="Open the map" on.click={mode.enter(:map)}>
    <svg viewBox="80 0 550 205" aria-hidden="true" fill="none" stroke-linecap="round">
      <path d={@ice} fill="#1f5596"/>
      <path d={@tunnels} stroke="#0a2450" stroke-width="4"/>
      for i, clue in clues.today key i {
        <path class="clue" d={path(clue.line)} stroke={clue.expedition.color} stroke-width="5"/>
      }
      for entry in progress.entries {
        at = Vector.at(world.glacier.find(entry.relic).at)
        <circle
          class="find"
          cx={at.x}
          cy={at.y}
          r="4.5"
          fill={if entry.is_traced { entry.relic.expedition.color } else { "#fff" }}
        />
      }
      for i, expedition in progress.journal.tins key i {
        at = Vector.at(world.tin(expedition).at)
        <rect
          class="tin"
          x={at.x - 5.0}
          y={at.y - 5.0}
          width="10"
          height="10"
          fill={expedition.color}
          stroke="#fff"
          stroke-width="1.5"
        />
      }
      <circle
        class="you"
        cx={@here.x}
        cy={@here.y}
        r="7"
        fill="#ee5a36"
        stroke="#fff"
        stroke-width="3"
      />
    </svg>
  </button>
}
