import json
import test_tabs { BrowserTab, css, wait }
import ./helpers {
  apology, beside, depth, follow_water_to, open_overlook, open_page, reload, saved, saved_text,
  store, store_text, unread_text, visit_with,
}
import ./rules/journal { Entry, Save }

with test_tabs

fn open_save(text: Str) -> BrowserTab {
  tab = open_page()
  store_text(tab, text)
  reload(tab)
  tab
}

// The browser works the glacier out for itself, so this sees that it gets the released one too.
test "a game that was saved by the first release has the same place, dates and score" {
  set_time_limit(120s)
  found = `[{"relic":"compass","is_traced":true,"guess":1801}]`
  tab = open_save(`{"glacier":42,"entries":` + found + `,"station":611,"walked":[611]}`)
  expect depth(tab) == 82 and tab.is_visible("Lost in 1801")
  tab.click("Notebook")
  tab.click("Ledger")
  expect tab.texts(css(".score")) == ["1 of 20 traced, and 1 dated exactly"]
  expect tab.texts(css("tbody tr")) == ["Brass compass 1801 1801 228 m 86 m"]
}

test "a new game is marked at its first find, and keeps that mark" {
  set_time_limit(120s)
  tab = visit_with(none)
  follow_water_to(tab, "Enamel mug")
  mark = saved(tab).mark
  expect mark is not none
  tab.reload()
  follow_water_to(tab, "Box camera")
  expect saved(tab).mark == mark
}

test "a game from before there were marks doesn't get one at a later find" {
  set_time_limit(120s)
  tab = visit_with(`{"station":38,"entries":[{"relic":"mug"}]}`)
  follow_water_to(tab, "Box camera")
  expect saved(tab).entries.size == 2 and saved(tab).mark is none
}

test "a save that lists the mug twice counts it once, with its first guess" {
  set_time_limit(120s)
  mugs = [1990, 1993].map(guess => Entry { relic: :mug, is_traced: true, guess })
  tab = open_page(journal: beside(:mug, earlier: mugs))
  tab.click("Notebook")
  expect tab.texts(css(".score")) == ["1 of 20 traced, and 0 dated exactly"]
  expect not tab.is_visible("Still to rewind")
  tab.click("Ledger")
  expect tab.texts(css("tbody tr")) == ["Enamel mug 1993 1990 37 m 21 m"]
}

const cut_short = `{"glacier":42,"entr`

test "the first screen says that a damaged save couldn't be read" {
  expect visit_with(cut_short).is_visible(apology)
}

test "whatever is wrong with a save, each visit says so until the new game is saved, and it's kept" {
  set_time_limit(120s)
  text = each(
    cut_short,
    `{"glacier":42,"entries":[{"relic":"yeti","is_traced":false}]}`,
    `{"glacier":101}`,
    `{"glacier":42,"station":"six"}`,
    "null",
    "",
  )

  tab = visit_with(text)
  expect tab.is_visible(apology)
  tab.click("Light the lamp")
  tab.click("Notebook")
  expect tab.is_visible("Glacier 1 of 100")
  tab.reload()
  expect tab.is_visible(apology) and saved_text(tab) == text

  tab.click("Light the lamp")
  tab.key_down("right")
  wait(1s)
  tab.key_up("right")
  tab.reload()
  expect tab.is_visible("Light the lamp") and not tab.is_visible(apology)
  expect unread_text(tab) == text
}

test "nothing is said when there's no save, or when it loads" {
  mugs = `{"glacier":1,"entries":[{"relic":"mug"},{"relic":"mug"}]}`
  (text, button) = each(
    (none, "Light the lamp"),
    (some(`{"glacier":1}`), "Light the lamp"),
    (some(mugs), "Carry on"),
  )
  tab = visit_with(text)
  expect tab.is_visible(button) and not tab.is_visible(apology)
}

test "it's said again if the new game couldn't be saved" {
  set_time_limit(120s)
  tab = visit_with(cut_short)
  tab.set_storage_full(true)
  tab.click("Light the lamp")
  tab.key_down("right")
  wait(1s)
  tab.key_up("right")
  tab.reload()
  expect tab.is_visible(apology) and saved_text(tab) == cut_short
}

test "the sentence is whole, and clear of the rest, on a phone held either way" {
  set_time_limit(120s)
  tab = visit_with(cut_short)
  for (width, height) in [(390, 800), (800, 390), (320, 480)] {
    tab.resize(width, height)
    box = tab.bounding_box(css(".unread"))
    expect box.x >= 0.0 and box.x + box.width <= F64(width) and box.y + box.height <= F64(height)
    expect not tab.overflows_horizontally(css(".unread"))
    for other in tab.bounding_boxes(css(".overlook :is(h1, p, button):not(.unread)")) {
      expect not box.overlaps(other) and other.y + other.height <= F64(height)
    }
  }
}

test "a tab whose save is damaged as it plays keeps its game, and saves that again" {
  set_time_limit(120s)
  tab = open_page(journal: Save { glacier: 42 })
  store_text(tab, cut_short, is_heard: each(true, false))
  tab.key_down("right")
  wait(1s)
  expect saved_text(tab)?.starts_with(`{"glacier":42,"entries":`) == true
  expect unread_text(tab) == cut_short
}

test "a first screen that still has its game doesn't call it a new one" {
  tab = open_overlook(journal: beside(:mug))
  store_text(tab, cut_short)
  wait(1s)
  expect tab.is_visible("Carry on") and not tab.is_visible(apology)
}

// Another tab has moved on, and has found the mug there too, but hasn't yet dated it.
const elsewhere = Save {
  glacier: 2,
  entries: [Entry { relic: :mug }, Entry { relic: :axe, is_traced: true, guess: 1870 }],
}

type Deed = guess | rewind_again | walk | move_on

test "nothing that's done in an earlier or a later glacier changes the save of another" {
  set_time_limit(120s)
  deed = each(Deed.guess, Deed.rewind_again, Deed.walk, Deed.move_on)
  teapot = Entry { relic: :teapot, is_traced: true }
  tab = open_page(journal: beside(:mug, earlier: [teapot], number: each(1, 3)))
  match deed {
    :guess => {
      tab.click("Examine")
      tab.type("The year it was lost", "1993")
    }
    :rewind_again | :move_on => tab.click("Notebook")
    :walk => {}
  }

  store(tab, elsewhere, is_heard: false)
  match deed {
    :guess => tab.press("enter")
    :rewind_again => tab.click("Rewind the teapot again")
    :walk => tab.key_down("right")
    :move_on => tab.click("Try another glacier")
  }

  wait(1s)
  expect saved_text(tab) == json.encode(elsewhere) and tab.is_visible("Carry on")
}
