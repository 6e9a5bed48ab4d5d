// The figures for each find that has been traced.
import fields
import ./expeditions { Relic }
import ./finds { Find }
import ./glacier { Glacier }
import ./journal { Entry }
import ./point { meter }
import ./snow { Year }

// `carried` and `depth` are in whole meters.
pub data Line { find: Text, lost: Int, guess: Year?, carried: Int, depth: Int }
pub Line is fields.Fields

pub fn line_for(glacier: Glacier, find: Find, guess: Int?) -> Line {
  Line {
    find: find.relic.heading(),
    lost: find.origin.year,
    guess,
    carried: (find.at.x - find.origin.along) / meter,
    depth: glacier.ice.depth_at(find.at) / meter,
  }
}

pub fn lines(glacier: Glacier, entries: [Entry]) -> List<Line> {
  traced = entries.filter(entry => entry.is_traced)
  traced.map(entry => line_for(glacier, glacier.find(entry.relic), entry.guess))
}

pub fn summary(traced: [Line]) -> Text {
  exact = traced.count(line => line.guess == line.lost)
  "{traced.size} of {Relic.all.size} traced, and {exact} dated exactly"
}
