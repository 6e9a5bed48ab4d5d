// All that the explorer has done in one glacier. This is what's saved.
import json { Json }
import ./expeditions { Expedition, Relic }
import ./glacier { GlacierNumber }

// `guess` is the year that the explorer gave before the first rewind, if they gave one.
pub data Entry { key relic: Relic, is_traced: Bool = false, guess: Int? = none }
pub Entry is Json

// `entries` are in the order of finding, and `walked` has each station that has been stood on.
pub data Journal {
  glacier: GlacierNumber = 1,
  entries: List<Entry> = [],
  station: Int? = none,
  walked: List<Int> = [],
}

pub Journal is Json

pub fn Journal.entry(self, relic: Relic) -> Entry? {
  @entries.first_where(entry => entry.relic == relic)
}

pub fn Journal.has_found(self, relic: Relic) -> Bool { @entry(relic) is not none }
pub fn Journal.has_traced(self, relic: Relic) -> Bool { @entry(relic)?.is_traced else false }

pub fn Journal.has_finished(self, expedition: Expedition) -> Bool {
  expedition.relics().all(relic => @has_traced(relic))
}

pub fn Journal.reach(edit self, station: Int, in_sight: [Relic]) {
  @station = station
  if not @walked.has(station) { @walked.push(station) }
  for relic in in_sight {
    if not @has_found(relic) { @entries.push(Entry { relic }) }
  }
}

// A rewind gives the answer away, so only the guess before the first one counts.
pub fn Journal.trace(edit self, relic: Relic, guess: Int?) {
  claim @entries.size == old @entries.size
  claim every i, entry in old @entries {
    is_first_rewind = entry.relic == relic and not entry.is_traced
    @entries[i] == if is_first_rewind { Entry { relic, is_traced: true, guess } } else { entry }
  }

  for edit entry in @entries {
    if entry.relic == relic and not entry.is_traced {
      entry = Entry { relic, is_traced: true, guess }
    }
  }
}
