// The hints that have been earned, and where they lie in any year.
import ./progress
import ./rules/expeditions { Expedition }
import ./rules/flow { drift }
import ./rules/hints
import ./rules/ice { front }
import ./rules/instant { Instant }
import ./rules/point { to_meters }
import ./rules/vector { Vector }
import ./world

pub data Clue { expedition: Expedition, line: List<Vector> }

pub live earned = hints.earned(world.glacier, progress.entries)
pub live today = at(instant.today)

pub fn at(time: Instant) -> List<Clue> {
  snow = world.glacier.ice.snow
  @earned.filter(hint => hint.from.year <= time.year).map(hint => {
    (from, to) = (drift(snow, hint.from, time), drift(snow, hint.to, time))
    end = min(to_meters(to.along), to_meters(front) - 2.0)
    line = world.section.stretch(to_meters(from.along), end, from.burial)
    Clue { expedition: hint.relic.expedition, line }
  })
}
