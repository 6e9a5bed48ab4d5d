import ./glacier { Glacier }
import ./ledger
import ./tins
import ./wall { Wall }

test "a find is listed once, however often it's seen" {
  var journal = Journal {}
  journal.reach(5, [:mug], new_mark: 7)
  journal.reach(6, [:axe, :mug], new_mark: 7)
  journal.reach(5, [:mug], new_mark: 7)
  expect journal.entries.map(entry => entry.relic) == [:mug, :axe]
  expect journal.walked == [5, 6] and journal.station == 5
}

test "a game takes the mark that comes with its first find" {
  var journal = Journal {}
  journal.reach(4, [], new_mark: 1)
  expect journal.mark is none
  journal.reach(5, [:mug], new_mark: 2)
  journal.reach(6, [:axe], new_mark: 3)
  expect journal.mark == 2
}

test "a second guess doesn't replace the first, and nothing unfound can be traced" {
  var journal = Journal {}
  journal.reach(5, [:mug], new_mark: 7)
  journal.trace(:mug, 1990)
  journal.trace(:mug, 1993)
  journal.trace(:axe, 1870)
  expect journal.entries == [Entry { relic: :mug, is_traced: true, guess: 1990 }]
  expect journal.has_traced(:mug) and not journal.has_traced(:axe)
}

test "walking past a traced find doesn't allow another guess" {
  var journal = Journal {}
  journal.reach(5, [:mug], new_mark: 7)
  journal.trace(:mug, 1990)
  journal.reach(5, [:mug], new_mark: 7)
  journal.trace(:mug, 1993)
  expect journal.entries == [Entry { relic: :mug, is_traced: true, guess: 1990 }]
}

test "a journal is written as the first release wrote it, and then come its tins, cuts and mark" {
  var journal = Journal(glacier: 42)
  journal.reach(5, [:mug, :axe], new_mark: 7)
  journal.trace(:mug, 1990)
  entries = `[{"relic":"mug","is_traced":true,"guess":1990},{"relic":"axe","is_traced":false}]`
  as_released = `{"glacier":42,"entries":` + entries + `,"station":5,"walked":[5]`
  expect json.encode(journal) == as_released + `,"tins":[],"cuts":0,"misses":0,"mark":7}`

  unmarked = Journal { ..journal, mark: none }
  expect json.encode(unmarked) == as_released + `,"tins":[],"cuts":0,"misses":0}`
  expect json.try_decode<Journal>(as_released + "}") == unmarked
}

test "a link gives the journal that moving on in order does" {
  var in_order = Journal()
  for number in 2..=glacier_count {
    var linked = Journal()
    linked.reach(5, [], new_mark: 7)
    expect apply(edit in_order, number - 1, :leave(:next, none)) == :made
    expect apply(edit linked, 1, :leave(:linked(number), none)) == :made
    expect linked == in_order and linked.glacier == number
  }
}

test "a link only takes finds away with a yes, and never for the glacier that they're in" {
  var played = Journal(glacier: 42)
  played.reach(5, [:mug], new_mark: 7)
  var journal = copy played
  yes = played.game()
  expect apply(edit journal, 42, :leave(:linked(58), none)) == :refused and journal == played
  expect apply(edit journal, 42, :leave(:linked(42), yes)) == :refused and journal == played
  expect apply(edit journal, 41, :leave(:linked(58), yes)) == :too_late and journal == played
  expect apply(edit journal, 42, :leave(:linked(58), yes)) == :made
  expect journal == Journal(glacier: 58)
}

// With only three relics, a save often lists one twice.
type FewRelics = Int where 0 <= it < 3

// With only two glaciers, a link often leads back to one that was left.
type FewGlaciers = Int where 1 <= it <= 2

// What any tab may do to the save. The browser's own settings can clear it.
type Deed = find(FewRelics) | rewind(FewRelics) | walk | link(FewGlaciers) | next | clear | reload

// It returns whether that ended the game.
fn play(edit journal: Journal, deed: Deed, new_mark: Int) -> Bool {
  change: Change = match deed {
    :find(i) => :reach(i, [Relic.all[i]], new_mark)
    :rewind(i) => :trace(Relic.all[i], none)
    :walk => :reach(9, [], new_mark)
    :link(number) => :leave(:linked(number), journal.game())
    :next => :leave(:next, journal.game())
    :clear => {
      journal = Journal()
      return true
    }
    :reload => {
      journal = json.try_decode<Journal>(json.encode(journal)) else panic("it was just saved")
      return false
    }
  }

  apply(edit journal, journal.glacier, change) == :made and change is :leave(_, _)
}

test "a yes leaves the game that it was asked about and no other, whatever is done meanwhile" (
  earlier: List<Deed>,
  meanwhile: List<Deed>,
  is_link: Bool,
) {
  var journal = from_save(Save { entries: [Entry { relic: :clog }] })
  for i, deed in earlier + [:find(0)] { _ = play(edit journal, deed, -1 - i) }
  from = journal.glacier
  yes = Change.leave(if is_link { :linked(100) } else { :next }, journal.game())
  destination = if is_link { 100 } else { from + 1 }

  var has_ended = false
  for i, deed in meanwhile {
    if play(edit journal, deed, i) { has_ended = true }
    var answered = copy journal
    _ = apply(edit answered, from, yes)
    expect answered == if has_ended { journal } else { Journal(glacier: destination) }
  }
}

test "a save that repeats a find keeps it once, with its first guess" (
  listed: List<(FewRelics, Bool, u8)>,
) {
  entries = listed.map(((i, is_traced, guess)) => {
    Entry {
      relic: Relic.all[i],
      is_traced,
      guess: if is_traced { 1800 + Int(guess) } else { none },
    }
  })

  var expected = List<Entry>()
  for entry in entries {
    if expected.any(kept => kept.relic == entry.relic) { continue }
    expected.push(
      entries.first_where(other => other.relic == entry.relic and other.is_traced) else entry
    )
  }

  expect json.try_decode<Journal>(json.encode(Save { entries }))?.entries == expected
}

fn finish(edit journal: Journal, expedition: Expedition) {
  journal.reach(0, expedition.relics(), new_mark: 7)
  for relic in expedition.relics() { journal.trace(relic, none) }
}

fn tins_in(glacier: Glacier) -> List<Tin> { Expedition.all.map(party => tins.bury(glacier, party)) }

// Station Kestrel's tin is 259.583 m along, in the layer of 1995.
test "a cut uncovers a tin from its own layer, and no more than 2 m to either side" {
  all_tins = tins_in(Glacier(1))
  for year in 1993..=1997 {
    for meters in 255..=264 {
      var journal = Journal {}
      finish(edit journal, :station)
      struck = journal.cut(Chalk { meters, year }, all_tins)
      is_hit = year == 1995 and 258 <= meters <= 261
      expect struck == if is_hit { some(Expedition.station) } else { none }
      expect journal.tins == if is_hit { [Expedition.station] } else { [] }
      expect (journal.cuts, journal.misses) == (1, if is_hit { 0 } else { 1 })
    }
  }
}

test "a cut at a tin with no page, or at one that's uncovered, misses, if it's made at all" {
  all_tins = tins_in(Glacier(1))
  (kestrel, harrow) = (Chalk { meters: 259, year: 1995 }, Chalk { meters: 398, year: 1870 })
  var journal = Journal {}
  journal.cut(kestrel, all_tins)
  expect journal == Journal {}

  finish(edit journal, :station)
  expect journal.cut(harrow, all_tins) is none
  expect journal.tins == [] and journal.misses == 1
  finish(edit journal, :ascent)
  for _ in 0..2 { expect journal.cut(harrow, all_tins) == :ascent }
  expect journal.tins == [:ascent] and (journal.cuts, journal.misses) == (3, 1)
  for _ in 0..2 { journal.cut(kestrel, all_tins) }
  expect journal.tins == [:ascent, :station] and (journal.cuts, journal.misses) == (4, 0)
}

// Every place to which the four buttons can bring the chalk.
fn within_steps(glacier: Glacier, start: Wall) -> List<Chalk> {
  var walls: List<Wall> = [start], done = 0
  while done < walls.size {
    for (meters, layers) in [(1, 0), (-1, 0), (0, 1), (0, -1)] {
      var wall = walls[done]
      wall.move_chalk(glacier.ice, wall.chalk.meters + meters, wall.chalk.year + layers)
      if not walls.has(wall) { walls.push(wall) }
    }

    done += 1
  }

  walls.map(wall => wall.chalk)
}

test "in every glacier, a page and the ledger give a place that can be chalked, and has the tin" {
  glacier = Glacier(each(1..=glacier_count))
  all_tins = tins_in(glacier)
  for tin in all_tins {
    var journal = Journal {}
    finish(edit journal, tin.expedition)
    line =
      ledger.lines(glacier, journal.entries).max_by(line => line.lost) else panic("it has four")
    worked_out = Chalk { meters: tin.meters_from_head() + line.carried, year: line.lost }
    lookout = glacier.tunnels.stations[glacier.tunnels.nearest(tin.at)].at
    expect within_steps(glacier, Wall(glacier.ice, lookout)).has(worked_out)
    journal.cut(worked_out, all_tins)
    expect journal.tins == [tin.expedition]
  }
}
