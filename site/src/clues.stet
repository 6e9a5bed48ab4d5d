// The hints that have been earned, and where they lie in any year.
import ./paint/tools { whole }
import ./progress
import ./rules/expeditions { Expedition }
import ./rules/flow { Origin, carry }
import ./rules/hints
import ./rules/ice { front }
import ./rules/point { to_meters }
import ./rules/snow { present }
import ./rules/vector { Vector }
import ./world

pub data Clue { expedition: Expedition, line: List<Vector> }

pub live earned = hints.earned(world.glacier, progress.entries)
pub live today = in_year(F64(present))

pub fn in_year(year: F64) -> List<Clue> {
  @earned.filter(hint => F64(hint.from.year) <= year).map(hint => {
    ((from, burial), (to, _)) = (drift(hint.from, year), drift(hint.to, year))
    line = world.section.stretch(from, min(to, to_meters(front) - 2.0), burial)
    Clue { expedition: hint.relic.expedition, line }
  })
}

// The meters along and the burial of something that was dropped, between one midsummer and the
// next.
pub fn drift(origin: Origin, year: F64) -> (F64, Int) {
  before = carry(world.glacier.ice.snow, origin, whole(year))
  after = carry(world.glacier.ice.snow, origin, min(whole(year) + 1, present))
  before.toward(after, year - year.floor())
}
