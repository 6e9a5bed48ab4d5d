// Runs the years backward until a find or a tin is on the surface, and then forward again.
import ./chimes
import ./mode
import ./paint/tools { whole }
import ./progress
import ./rules/expeditions { Expedition, Relic }
import ./rules/flow { Parcel, Spot }
import ./rules/instant { Instant }
import ./rules/snow { Year, present }
import ./rules/track
import ./rules/vector { Vector }
import ./travel
import ./world

const today = F64(present)

type Direction = backward | stopped | forward

// Where the find was in each year, from the one in which it was lost.
pub var parcels: List<Parcel> = []
pub var year = today
pub var has_surfaced = false

var direction = Direction.stopped

pub live whole_year = whole(@year.round())
pub live year_lost = @parcels.first()?.year else present
pub live is_at_surface = @year == F64(@year_lost)
pub live is_back = @has_surfaced and @year == today

pub fn start(relic: Relic, guess: Year?) {
  // Another tab may have saved over this find, and a guess can only be kept in an entry.
  progress.reach(world.number, travel.station, [relic])
  progress.trace(world.number, relic, guess)
  run_back(world.glacier.find(relic).parcel)
  mode.enter(:rewinding(:relic(relic)))
}

pub fn start_tin(expedition: Expedition) {
  if not progress.has_uncovered(expedition) { return }
  run_back(world.tin(expedition).parcel)
  mode.enter(:rewinding(:tin(expedition)))
}

fn run_back(from: Parcel) {
  @parcels = track.trace_back(world.glacier.ice.snow, from)
  (@year, @has_surfaced, @direction) = (today, false, :backward)
}

pub fn go_to(chosen: Int) {
  (@year, @direction) = (F64(chosen.clamp(@year_lost, present)), :stopped)
  if @is_at_surface and not @has_surfaced {
    @has_surfaced = true
    chimes.surfaced()
  }
}

pub fn let_years_pass() { @direction = :forward }

// The years go slowly at each end, and race through the middle. Someone who has asked for less
// motion goes straight to the end, and can use the slider to see the rest.
pub fn advance(seconds: F64, is_calm: Bool) {
  if @direction == :stopped { return }
  if is_calm {
    return go_to(if @direction == :forward { present } else { @year_lost })
  }

  from_an_end = min(@year - F64(@year_lost), today - @year)
  years = min(60.0, 1.4 + 1.3 * from_an_end) * seconds
  @year += if @direction == :forward { years } else { -years }
  if @year <= F64(@year_lost) and @direction == :backward { go_to(@year_lost) }
  if @year >= today and @direction == :forward { go_to(present) }
}

pub fn position() -> Vector {
  world.section.place(track.spot_on(@parcels, Instant.near(@year)))
}

// The part of the find's track that's still to come.
pub fn trail() -> List<Vector> {
  [position()] + places(@parcels[whole(@year) - @year_lost + 1..])
}

pub fn places(along_track: [Parcel]) -> List<Vector> {
  along_track.map(parcel => world.section.place(Spot {
    along: parcel.along,
    burial: parcel.burial,
  }))
}
