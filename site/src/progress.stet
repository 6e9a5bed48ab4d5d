// Keeps the journal in the browser, so that a visit can carry on where the last one ended.
import storage
import ./rules/expeditions { Expedition, Relic }
import ./rules/glacier { GlacierNumber }
import ./rules/journal { Change, Destination, Game, Journal, Outcome }
import ./rules/snow { Year }
import ./rules/tins { Tin }
import ./rules/wall { Chalk }

// There are so many that two games won't draw the same one.
const mark_count = 1_000_000_000_000_000

live saved = storage.slot("journal", Journal())

pub live journal = @saved.value
pub live entries = @journal.entries
pub live is_finished = Relic.all.all(relic => @journal.has_traced(relic))

// Whether this is a new journal in place of one that couldn't be read. A tab that had already read
// its game keeps it. Either way, the next save moves the damaged text to "journal.unread".
pub live is_replacement = @saved.is_unreadable and @saved.found is none

pub fn has_uncovered(expedition: Expedition) -> Bool { @journal.tins.has(expedition) }

// These say which glacier they mean, since another tab may have moved on to the next. A walk or a
// guess that's too late needs no answer, because mode.stet follows the journal to its new glacier.
pub fn reach(number: GlacierNumber, station: Int, in_sight: List<Relic>) {
  record(number, :reach(station, in_sight, Random.below(mark_count)))
}

pub fn trace(number: GlacierNumber, relic: Relic, guess: Year?) {
  record(number, :trace(relic, guess))
}

pub fn cut(number: GlacierNumber, chalk: Chalk, all_tins: List<Tin>) -> Outcome {
  record(number, :cut(chalk, all_tins))
}

pub fn try_to_leave(number: GlacierNumber, to: Destination, given_up: Game?) -> Outcome {
  record(number, :leave(to, given_up))
}

// A claim in app.stet makes this the only way to change the save.
fn record(number: GlacierNumber, change: Change) -> ignorable Outcome {
  @saved.change(it => journal.apply(edit it, number, change))
}
