// The page of each party's diary that tells of its tin, and the score that's kept of the search.
import ./expeditions { Expedition, Relic }
import ./glacier { Glacier }
import ./journal { Journal }
import ./ledger
import ./point { meter }
import ./tins { Tin, bury, last_find }
import ./wall { Chalk }

const misses_before_working = 3

// `working` is where to cut, which is only given to someone who keeps missing.
pub data Page { meters_from_head: Int, working: Chalk? }

pub fn page_for(journal: Journal, tin: Tin) -> Page? {
  claim (result is not none) == journal.has_finished(tin.expedition)
  claim if result is some(page) {
    page.meters_from_head == tin.meters_from_head()
      and (page.working is not none)
        == (journal.misses >= 3 and not journal.tins.has(tin.expedition))
  }

  // The working never misleads.
  claim if result?.working is some(chalk) { tin.is_struck_by(chalk) }

  if not journal.has_finished(tin.expedition) { return none }
  is_stuck = journal.misses >= misses_before_working and journal.is_seeking_tin(tin.expedition)
  Page {
    meters_from_head: tin.meters_from_head(),
    working: if is_stuck {
      Chalk { meters: tin.at.x / meter, year: tin.origin.year }
    } else {
      none
    },
  }
}

// It's none until a page has been earned.
pub fn score(journal: Journal) -> Text? {
  if not Expedition.all.any(party => journal.has_finished(party)) { return none }
  uncovered = Expedition.all.count(party => journal.tins.has(party))
  "{uncovered} of {Expedition.all.size} tins, in {journal.cuts.with_noun("cut", "cuts")}"
}

// Right working never fails. A page's meters, plus the ledger's "Carried" for anything that its
// party lost in its last summer, in that summer's layer, is a cut that strikes the tin.
pub proof fn right_working_strikes_the_tin(
  glacier: Glacier,
  journal: Journal,
  relic: Relic,
  guess: Int?,
  chalk: Chalk,
) {
  spec tin = bury(glacier, relic.expedition)
  spec line = ledger.line_for(glacier, glacier.find(relic), guess)
  claim if page_for(journal, tin) is some(page)
      and line.lost == last_find(glacier, relic.expedition).origin.year
      and chalk.meters == page.meters_from_head + line.carried
      and chalk.year == line.lost {
    tin.is_struck_by(chalk)
  }
}
