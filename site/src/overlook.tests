import json
import test_tabs { BrowserTab, TestColor, becomes_true, css, wait }
import ./helpers {
  beside, canvas, finished, open_overlook, open_page, saved_text, store, store_text,
}
import ./rules/expeditions { Expedition, Relic }
import ./rules/journal { Entry, Save }

with test_tabs

test "a first visit offers the lamp, and a later one carries on" {
  expect open_overlook().is_visible("Light the lamp")
  tab = open_overlook(journal: beside(:mug))
  tab.click("Carry on")
  expect tab.is_visible("Examine")
}

test "the first screen and the ending say which glacier this is" {
  (entries, button) =
    each((finished([]), "Light the lamp"), (finished(Expedition.all), "Read the notebook"))
  tab = open_overlook(journal: Save { glacier: 58, entries })
  expect tab.is_visible("Glacier 58 of 100") and tab.is_visible(button)
}

test "tracing the last find ends at the overlook, with the score" {
  set_time_limit(120s)
  earlier = Relic.all[1..].map(relic => Entry { relic, is_traced: true, guess: 1806 })
  tab = open_page(journal: beside(:mug, earlier: earlier))
  tab.click("Examine")
  tab.type("The year it was lost", "1993")
  tab.click("Rewind to check")
  tab.click("Skip to the surface")
  tab.type("Year", "2026")
  tab.click("See all that you've traced")
  wait(1s)

  // The spectacles and the ink were lost in 1806.
  expect tab.texts(css(".score")) == ["20 of 20 traced, and 3 dated exactly."]
  tab.click("Back to the tunnels")
  expect tab.is_disabled("Follow the water")
}

test "leaving for another glacier asks first, and then empties the notebook" {
  set_time_limit(120s)
  tab = open_page(journal: beside(:chapel_key))
  tab.click("Notebook")
  tab.click("Try another glacier")
  tab.click("Stay")
  expect tab.is_visible("Still to rewind") and tab.is_visible("Glacier 1 of 100")
  tab.click("Try another glacier")
  tab.click("Leave")
  wait(1s)
  tab.click("Light the lamp")
  tab.click("Notebook")
  expect not tab.is_visible("Still to rewind") and tab.is_visible("Glacier 2 of 100")
}

test "the first glacier comes after the last" {
  tab = open_page(journal: Save { glacier: 100 })
  tab.click("Notebook")
  tab.click("Try another glacier")
  tab.click("Light the lamp")
  tab.click("Notebook")
  expect tab.is_visible("Glacier 1 of 100")
}

test "a tab that's walking follows another tab to a new glacier, and takes nothing with it" {
  set_time_limit(120s)
  tab = open_page(journal: Save { ..beside(:mug), station: 890 })
  tab.click("Follow the water")
  store(tab, Save { glacier: 21 }, is_heard: each(true, false))
  expect becomes_true(5s, () => tab.is_visible("Light the lamp"))
  wait(2s)
  expect saved_text(tab) == json.encode(Save { glacier: 21 })
}

test "two tabs that explore at once keep each other's finds" {
  set_time_limit(120s)
  first = open_page(journal: Save { station: 160 })
  second = open_page(journal: Save { station: 30 })
  first.click("Follow the water")
  second.click("Follow the water")
  expect becomes_true(20s, () => first.is_visible("Teapot") and second.is_visible("Enamel mug"))
  first.click("Notebook")
  expect first.texts(css(".notebook li b")).sorted() == ["Enamel mug", "Teapot"]
}

test "agreeing to leave one glacier doesn't erase the next, which another tab has begun" {
  set_time_limit(120s)
  tab = open_page(journal: beside(:mug))
  tab.click("Notebook")
  tab.click("Try another glacier")
  begun = json.encode(Save { glacier: 2, entries: [Entry { relic: :axe }] })
  store_text(tab, begun, is_heard: each(true, false))
  wait(1s)
  tab.click("Leave")
  wait(1s)
  expect saved_text(tab) == begun and tab.is_visible("Carry on")
}

// A tab that has been frozen in the background misses what the others save.
test "a tab whose notebook looks empty still asks before it erases another tab's finds" {
  set_time_limit(120s)
  tab = open_page()
  tab.click("Notebook")
  played = json.encode(Save { entries: [Entry { relic: :mug, is_traced: true, guess: 1993 }] })
  store_text(tab, played, is_heard: false)
  tab.click("Try another glacier")
  expect saved_text(tab) == played
  tab.click("Stay")
  expect saved_text(tab) == played
  expect tab.texts(css(".score")) == ["1 of 20 traced, and 1 dated exactly"]
}

fn sample_ice(tab: BrowserTab) -> List<TestColor> {
  wait(1s)
  List.filled_by(40, i => tab.color_at(css(canvas), 300.0 + 10.0 * F64(i), 310.0))
}

test "none of the last glacier's ice is left in the picture of the next" {
  set_time_limit(120s)
  tab = open_overlook()
  first = sample_ice(tab)
  store(tab, Save { glacier: 2 })
  second = sample_ice(tab)
  tab.reload()
  expect second != first and second == sample_ice(tab)
}
