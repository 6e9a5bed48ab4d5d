// The hints that have been earned, as lines to draw.
import ./progress
import ./rules/expeditions { Expedition }
import ./rules/hints { Stretch }
import ./rules/instant
import ./rules/point { to_meters }
import ./rules/vector { Vector }
import ./world

pub data Clue { expedition: Expedition, line: List<Vector> }

pub live earned = hints.earned(world.glacier, progress.entries)
pub live today = along(hints.stretches(world.glacier, progress.entries, instant.today))

pub fn along(stretches: [Stretch]) -> List<Clue> {
  stretches.map(stretch => {
    line = world.section.stretch(to_meters(stretch.from), to_meters(stretch.to), stretch.burial)
    Clue { expedition: stretch.relic.expedition, line }
  })
}
