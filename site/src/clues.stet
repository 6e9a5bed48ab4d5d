// The hints that have been earned, and where they lie in any year.
import ./progress
import ./rules/expeditions { Expedition }
import ./rules/hints
import ./rules/instant { Instant }
import ./rules/point { to_meters }
import ./rules/vector { Vector }
import ./world

pub data Clue { expedition: Expedition, line: List<Vector> }

pub live earned = hints.earned(world.glacier, progress.entries)
pub live today = at(instant.today)

pub fn at(time: Instant) -> List<Clue> {
  hints.stretches(world.glacier, progress.entries, time).map(stretch => {
    line = world.section.stretch(to_meters(stretch.from), to_meters(stretch.to), stretch.burial)
    Clue { expedition: stretch.relic.expedition, line }
  })
}
