// All that the explorer has done in one glacier. This is what's saved.
import json { Json }
import ./expeditions { Expedition, Relic }
import ./glacier { GlacierNumber, glacier_count }
import ./snow { Year }
import ./tins { Tin }
import ./wall { Chalk }

// `guess` is the year that the explorer gave before the first rewind, if they gave one. An edited
// save may hold any number there, so it's read through `guesses.year_guessed`.
pub data Entry { key relic: Relic, is_traced: Bool = false, guess: Int? = none }
pub Entry is Json

// `entries` are in the order of finding, and `walked` has each station that has been stood on.
// `tins` has the parties whose tins have been uncovered, and `misses` counts the cuts since the
// last. `mark` is drawn at random with the first find. A game from before there were marks has
// none.
pub type Journal {
  pub readonly glacier: GlacierNumber = 1,
  pub readonly entries: List<Entry> = [],
  pub readonly station: Int? = none,
  pub readonly walked: List<Int> = [],
  pub readonly tins: List<Expedition> = [],
  pub readonly cuts: Size = 0,
  pub readonly misses: Size = 0,
  pub readonly mark: Int? = none,
}
  claim lists_each_once(@entries)
  // Only the first guess counts, whatever is done to a journal.
  claim every method { keeps_its_finds(old self, self) }

pub Journal is Json

spec fn lists_each_once(entries: [Entry]) -> Bool {
  every later in 0..entries.size {
    every earlier in 0..later { entries[earlier].relic != entries[later].relic }
  }
}

// No find is forgotten, and nothing changes about one that has been traced.
spec fn keeps_its_finds(before: Journal, after: Journal) -> Bool {
  after.glacier == before.glacier
    and after.entries.size >= before.entries.size
    and every i, entry in before.entries {
      after.entries[i].relic == entry.relic and if entry.is_traced { after.entries[i] == entry }
    }
}

pub fn Journal.new(glacier: GlacierNumber = 1) -> Journal { Journal { glacier } }

// Tells one game from another, even in the same glacier.
pub data Game { glacier: GlacierNumber, mark: Int? }

// The game that moving on would give up. There's none until it has a find to lose.
pub fn Journal.game(self) -> Game? {
  claim (result is none) == @entries.is_empty()
  claim if result is some(game) { game.glacier == @glacier and game.mark == @mark }

  if @entries.is_empty() { none } else { Game { glacier: @glacier, mark: @mark } }
}

pub fn Journal.entry(self, relic: Relic) -> Entry? {
  claim if result is some(entry) { entry.relic == relic and @entries.has(entry) }
  claim every entry in @entries {
    if entry.relic == relic { result == entry }
  }

  @entries.first_where(entry => entry.relic == relic)
}

pub fn Journal.has_found(self, relic: Relic) -> Bool {
  claim result == any entry in @entries { entry.relic == relic }

  @entry(relic) is not none
}

pub fn Journal.has_traced(self, relic: Relic) -> Bool {
  claim result == any entry in @entries { entry.relic == relic and entry.is_traced }

  @entry(relic)?.is_traced else false
}

// This is what earns a party's ending, and the page of its diary.
pub fn Journal.has_finished(self, expedition: Expedition) -> Bool {
  claim result == every relic: Relic {
    if relic.expedition == expedition { @has_traced(relic) }
  }

  expedition.relics().all(relic => @has_traced(relic))
}

// Whether a party's page has been earned, and its tin is still buried.
pub fn Journal.is_seeking_tin(self, expedition: Expedition) -> Bool {
  @has_finished(expedition) and not @tins.has(expedition)
}

pub fn Journal.can_cut(self) -> Bool {
  claim result == any party: Expedition { @has_finished(party) and not @tins.has(party) }

  Expedition.all.any(expedition => @is_seeking_tin(expedition))
}

// Whatever is in sight is found, and nothing else is. Walking past a find again changes no entry.
pub fn Journal.reach(edit self, station: Int, in_sight: [Relic], new_mark: Int) {
  claim @station == station and @walked.has(station)
  claim every relic in in_sight {
    any entry in @entries { entry.relic == relic }
  }

  claim every i, entry in @entries {
    if i < old @entries.size {
      entry == (old @entries)[i]
    } else {
      in_sight.has(entry.relic) and not entry.is_traced and entry.guess is none
    }
  }

  // A game takes its mark with its first find, and at no other time.
  claim if old @entries.is_empty() and not @entries.is_empty() {
    @mark == new_mark
  } else {
    @mark == old @mark
  }

  if @entries.is_empty() and not in_sight.is_empty() { @mark = new_mark }
  @station = station
  if not @walked.has(station) { @walked.push(station) }
  for relic in in_sight {
    if not @has_found(relic) { @entries.push(Entry { relic }) }
  }
}

// A rewind gives the answer away, so only the guess before the first one counts. It's an Int
// here because loading a save comes this way too.
pub fn Journal.trace(edit self, relic: Relic, guess: Int?) {
  claim @entries.size == old @entries.size
  claim every i, entry in old @entries {
    is_first_rewind = entry.relic == relic and not entry.is_traced
    @entries[i] == if is_first_rewind { Entry { relic, is_traced: true, guess } } else { entry }
  }

  for edit entry in @entries {
    if entry.relic == relic and not entry.is_traced {
      entry = Entry { relic, is_traced: true, guess }
    }
  }
}

// Cuts the wall at the chalk. It returns the party whose tin lies there, if that's now uncovered,
// whether by this cut or by an earlier one.
pub fn Journal.cut(edit self, chalk: Chalk, all_tins: [Tin]) -> ignorable Expedition? {
  claim every party: Expedition {
    @tins.has(party) == (old @tins.has(party) or uncovers(old self, chalk, all_tins, party))
  }

  spec is_hit = any party: Expedition { uncovers(old self, chalk, all_tins, party) }
  claim if old @can_cut() {
    @cuts == old @cuts + 1 and @misses == if is_hit { 0 } else { old @misses + 1 }
  } else {
    self == old self
  }

  claim @entries == old @entries and @station == old @station and @walked == old @walked

  // It never tells of a tin that's still buried, or that lies elsewhere.
  claim if result is some(party) {
    @tins.has(party) and any tin in all_tins { tin.expedition == party and tin.is_struck_by(chalk) }
  }

  claim if is_hit { result is not none }

  struck = all_tins.filter(tin => tin.is_struck_by(chalk)).map(tin => tin.expedition)

  // Another tab may have uncovered the last tin that there was to look for.
  if @can_cut() {
    uncovered = struck.filter(party => @is_seeking_tin(party))
    @tins += uncovered
    @cuts += 1
    @misses = if uncovered.is_empty() { @misses + 1 } else { 0 }
  }

  struck.first_where(party => @tins.has(party))
}

spec fn uncovers(journal: Journal, chalk: Chalk, all_tins: [Tin], party: Expedition) -> Bool {
  journal.has_finished(party)
    and not journal.tins.has(party)
    and any tin in all_tins { tin.expedition == party and tin.is_struck_by(chalk) }
}

pub type Destination = next | linked(GlacierNumber)

// Puts an empty journal for another glacier in this one's place. `given_up` is the game that the
// person has agreed to lose, if they've been asked. It returns false, and stays, if that isn't just
// what would be lost, or if a link leads to this very glacier.
fn start_new_game(edit journal: Journal, to: Destination, given_up: Game?) -> Bool {
  claim given_up is not none or journal.entries == old journal.entries
  spec from = old journal.glacier
  claim result == (journal.glacier != from)
  spec may_leave = old journal.game() == given_up
  claim journal == match to {
    :next if may_leave => Journal(glacier: if from == glacier_count { 1 } else { from + 1 })
    :linked(number) if may_leave and number != from => Journal(glacier: number)
    else => old journal
  }

  // Nobody's game starts over in the glacier that they're in, even with a yes.
  claim if journal.glacier == old journal.glacier { journal == old journal }

  if to == :linked(journal.glacier) or journal.game() != given_up { return false }
  journal = match to {
    :next => Journal(glacier: journal.glacier % glacier_count + 1)
    :linked(number) => Journal(glacier: number)
  }

  true
}

pub type Change =
  | reach(station: Int, in_sight: List<Relic>, new_mark: Int)
  | trace(relic: Relic, guess: Year?)
  | cut(chalk: Chalk, all_tins: List<Tin>)
  | leave(to: Destination, given_up: Game?)

// What came of a change.
pub type Outcome =
  | made
  | struck(Expedition)  // A cut was at this party's tin, which is now uncovered.
  | refused  // Leaving would have lost a game without a yes, or led back to the same glacier.
  | too_late  // Another tab had already moved the journal on.

// Makes a change that was asked for in the glacier `from`, unless the journal is another's.
pub fn apply(edit journal: Journal, from: GlacierNumber, change: Change) -> Outcome {
  // Nothing that's done in one glacier changes another's journal.
  claim if old journal.glacier != from { journal == old journal }
  claim (result == :too_late) == (old journal.glacier != from)

  // Otherwise, leaving happens unless it would lose the wrong game, or lead back here.
  claim (result == :refused)
    == (old journal.glacier == from
      and change is :leave(to, given_up)
      and (old journal.game() != given_up or to == :linked(from)))
  claim (journal.glacier != old journal.glacier) == (change is :leave(_, _) and result == :made)

  // Only moving on replaces a journal, and only with a yes if it has any finds.
  claim change is :leave(_, _) or keeps_its_finds(old journal, journal)
  claim change is :leave(_, _)
    or every station in old journal.walked { journal.walked.has(station) }
  claim if change is :leave(_, none) { journal.entries == old journal.entries }

  // A yes changes nothing but the game that it was given for, and that game stays the same one
  // however it's played on. No other game turns into it, unless the very same mark is drawn again.
  claim if change is :leave(_, some(asked)) and old journal.game() != asked {
    journal == old journal
  }

  claim change is :leave(_, _) or old journal.game() is none or journal.game() == old journal.game()
  claim if journal.game() is some(game) and old journal.game() != game {
    change is :reach(_, _, new_mark) and game.mark == new_mark
  }

  // Nothing but a cut uncovers a tin, and nothing but moving on takes one away.
  claim every party in journal.tins {
    old journal.tins.has(party)
      or (change is :cut(chalk, all_tins) and uncovers(old journal, chalk, all_tins, party))
  }

  claim change is :leave(_, _) or every party in old journal.tins { journal.tins.has(party) }
  claim if change is :reach(_, _, _) | :trace(_, _) {
    journal.cuts == old journal.cuts and journal.misses == old journal.misses
  }

  if journal.glacier != from { return :too_late }
  match change {
    :reach(station, in_sight, new_mark) => journal.reach(station, in_sight, new_mark)
    :trace(relic, guess) => journal.trace(relic, guess)
    :cut(chalk, all_tins) => if journal.cut(chalk, all_tins) is some(party) {
      return :struck(party)
    }
    :leave(to, given_up) => if not start_new_game(edit journal, to, given_up) { return :refused }
  }

  :made
}

// A journal as it's found in the browser, where it may have been edited, and may break any rule.
pub data Save {
  glacier: GlacierNumber = 1,
  entries: List<Entry> = [],
  station: Int? = none,
  walked: List<Int> = [],
  tins: List<Expedition> = [],
  cuts: Size = 0,
  misses: Size = 0,
  mark: Int? = none,
}

pub Save is Json

// A find that's listed twice is kept once, with its first guess. Refusing such a save would throw
// the whole game away.
fn from_save(save: Save) -> Journal {
  claim result.glacier == save.glacier and result.mark == save.mark
  claim result.station == save.station and result.walked == save.walked
  claim result.tins == save.tins and result.cuts == save.cuts and result.misses == save.misses
  claim if lists_each_once(save.entries) { result.entries == save.entries }

  var journal = Journal {
    glacier: save.glacier,
    station: save.station,
    walked: save.walked,
    tins: save.tins,
    cuts: save.cuts,
    misses: save.misses,
    mark: save.mark,
  }

  for i, entry in save.entries {
    invariant if lists_each_once(save.entries) { journal.entries == save.entries[..i] }

    if not journal.has_found(entry.relic) {
      journal.entries.push(entry)
    } else if entry.is_traced {
      journal.trace(entry.relic, entry.guess)
    }
  }

  journal
}

pub Journal is StandIn {
  fn stand_in(self) -> Save {
    Save {
      glacier: @glacier,
      entries: @entries,
      station: @station,
      walked: @walked,
      tins: @tins,
      cuts: @cuts,
      misses: @misses,
      mark: @mark,
    }
  }

  fn from_stand_in(take save: Save) -> Journal? { from_save(save) }
}

// So a reload can't be used to guess again.
pub proof fn a_journal_is_loaded_as_it_was_saved(journal: Journal) {
  claim json.try_decode<Journal>(json.encode(journal)) == journal
}
