// Keeps the journal in the browser, so that a visit can carry on where the last one ended.
import storage
import ./rules/expeditions { Relic }
import ./rules/journal { Journal }

live saved = storage.slot("journal", Journal {})

pub live journal = @saved.value
pub live glacier_number = @journal.glacier
pub live entries = @journal.entries
pub live is_finished = Relic.all.all(relic => @journal.has_traced(relic))

pub fn reach(station: Int, in_sight: List<Relic>) {
  @saved.change(it => it.reach(station, in_sight))
}

pub fn trace(relic: Relic, guess: Int?) { @saved.change(it => it.trace(relic, guess)) }
