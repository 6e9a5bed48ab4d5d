// The page of each party's diary that tells of its tin, and the score that's kept of the search.
import ./expeditions { Expedition, Relic }
import ./glacier { Glacier }
import ./journal { Journal }
import ./ledger
import ./point { meter }
import ./tins { Tin, has_flowed_from_a_meter }
import ./wall { Chalk }

const misses_before_working = 3

// `working` is where to cut, which is only given to someone who keeps missing.
pub data Page { meters_from_head: Int, working: Chalk? }

pub fn page_for(journal: Journal, tin: Tin) -> Page? {
  claim (result is not none) == journal.has_finished(tin.expedition)
  claim if result is some(page) {
    page.meters_from_head == tin.meters_from_head()
      and (page.working is not none)
        == (journal.misses >= 3 and not journal.tins.has(tin.expedition))
  }

  // The working never misleads.
  claim if result?.working is some(chalk) { tin.is_struck_by(chalk) }

  if not journal.has_finished(tin.expedition) { return none }
  is_stuck = journal.misses >= misses_before_working and journal.is_seeking_tin(tin.expedition)
  Page {
    meters_from_head: tin.meters_from_head(),
    working: if is_stuck {
      Chalk { meters: tin.at.x / meter, year: tin.origin.year }
    } else {
      none
    },
  }
}

// It's none until a page has been earned.
pub fn score(journal: Journal) -> Text? {
  if not Expedition.all.any(party => journal.has_finished(party)) { return none }
  uncovered = Expedition.all.count(party => journal.tins.has(party))
  "{uncovered} of {Expedition.all.size} tins, in {journal.cuts.with_noun("cut", "cuts")}"
}

// Right working never fails. Take a tin such as `bury` gives, and the ledger's line for anything
// that was lost in its summer. A cut at the page's meters plus that line's "Carried", in that
// year's layer, strikes the tin.
pub proof fn right_working_strikes_the_tin(glacier: Glacier, tin: Tin, relic: Relic, chalk: Chalk) {
  require has_flowed_from_a_meter(glacier.ice, tin)

  spec line = ledger.line_for(glacier, glacier.find(relic), none)
  spec is_right = chalk.year == line.lost == tin.origin.year
    and chalk.meters == tin.meters_from_head() + line.carried
  claim if is_right { tin.is_struck_by(chalk) }
}
