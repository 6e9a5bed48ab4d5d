// The figures for each find that has been traced.
import fields
import ./expeditions { Relic }
import ./finds { Find }
import ./flow { Origin }
import ./glacier { Glacier }
import ./guesses
import ./journal { Entry }
import ./point { Point, meter }
import ./snow { Year }

// `carried` and `depth` are in whole meters.
pub data Line { find: Text, lost: Year, guess: Year?, carried: Int, depth: Int }
pub Line is fields.Fields

// How far the ice has taken a find or a tin, rounded down.
pub fn meters_carried(origin: Origin, at: Point) -> Int { (at.x - origin.along) / meter }

pub fn line_for(glacier: Glacier, find: Find, guess: Int?) -> Line {
  Line {
    find: find.relic.heading(),
    lost: find.origin.year,
    guess: guesses.year_guessed(guess),
    carried: meters_carried(find.origin, find.at),
    depth: glacier.ice.depth_at(find.at) / meter,
  }
}

pub fn lines(glacier: Glacier, entries: [Entry]) -> List<Line> {
  traced = entries.filter(entry => entry.is_traced)
  traced.map(entry => line_for(glacier, glacier.find(entry.relic), entry.guess))
}

pub fn summary(traced: [Line]) -> Text {
  exact = traced.count(line => guesses.is_exact(line.guess, line.lost))
  "{traced.size} of {Relic.all.size} traced, and {exact} dated exactly"
}
