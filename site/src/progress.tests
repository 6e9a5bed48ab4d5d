import test_tabs { BrowserTab, css }
import ./helpers { beside, depth, open_page, reload, visit_with }
import ./rules/journal { Entry }

with test_tabs

fn open_save(text: Str) -> BrowserTab {
  tab = open_page()
  tab.store(:local, "journal", text)
  reload(tab)
  tab
}

// The browser works the glacier out for itself, so this sees that it gets the released one too.
test "a game that was saved by the first release has the same place, dates and score" {
  set_time_limit(120s)
  found = `[{"relic":"compass","is_traced":true,"guess":1801}]`
  tab = open_save(`{"glacier":42,"entries":` + found + `,"station":611,"walked":[611]}`)
  expect depth(tab) == 82 and tab.is_visible("Lost in 1801")
  tab.click("Notebook")
  tab.click("Ledger")
  expect tab.texts(css(".score")) == ["1 of 20 traced, and 1 dated exactly"]
  expect tab.texts(css("tbody tr")) == ["Brass compass 1801 1801 228 m 86 m"]
}

test "a save that lists the mug twice counts it once, with its first guess" {
  set_time_limit(120s)
  mugs = [1990, 1993].map(guess => Entry { relic: :mug, is_traced: true, guess })
  tab = open_page(journal: beside(:mug, earlier: mugs))
  tab.click("Notebook")
  expect tab.texts(css(".score")) == ["1 of 20 traced, and 0 dated exactly"]
  expect not tab.is_visible("Still to rewind")
  tab.click("Ledger")
  expect tab.texts(css("tbody tr")) == ["Enamel mug 1993 1990 37 m 21 m"]
}

const apology = "Your saved game couldn't be read, so this is a new one."
const cut_short = `{"glacier":42,"entr`

test "the first screen says that a damaged save couldn't be read" {
  expect visit_with(cut_short).is_visible(apology)
}
