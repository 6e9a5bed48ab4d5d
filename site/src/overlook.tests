import json
import test_tabs { BrowserTab, TestColor, becomes_true, css, wait }
import ./helpers { beside, canvas, finished, open_overlook, open_page, saved_text, store }
import ./rules/expeditions { Expedition, Relic }
import ./rules/journal { Entry, Save }

with test_tabs

test "a first visit offers the lamp, and a later one carries on" {
  expect open_overlook().is_visible("Light the lamp")
  tab = open_overlook(journal: beside(:mug))
  tab.click("Carry on")
  expect tab.is_visible("Examine")
}

test "the first screen and the ending say which glacier this is" {
  (entries, button) =
    each((finished([]), "Light the lamp"), (finished(Expedition.all), "Read the notebook"))
  tab = open_overlook(journal: Save { glacier: 58, entries })
  expect tab.is_visible("Glacier 58 of 100") and tab.is_visible(button)
}

test "tracing the last find ends at the overlook, with the score" {
  set_time_limit(120s)
  earlier = Relic.all[1..].map(relic => Entry { relic, is_traced: true, guess: 1806 })
  tab = open_page(journal: beside(:mug, earlier: earlier))
  tab.click("Examine")
  tab.type("The year it was lost", "1993")
  tab.click("Rewind to check")
  tab.click("Skip to the surface")
  tab.type("Year", "2026")
  tab.click("See all that you've traced")
  wait(1s)

  // The spectacles and the ink were lost in 1806.
  expect tab.texts(css(".score")) == ["20 of 20 traced, and 3 dated exactly."]
  tab.click("Back to the tunnels")
  expect tab.is_disabled("Follow the water")
}

test "a tab that's walking follows another tab to a new glacier, and takes nothing with it" {
  set_time_limit(120s)
  tab = open_page(journal: Save { ..beside(:mug), station: 890 })
  tab.click("Follow the water")
  store(tab, Save { glacier: 21 }, is_heard: each(true, false))
  expect becomes_true(5s, () => tab.is_visible("Light the lamp"))
  wait(2s)
  expect saved_text(tab) == json.encode(Save { glacier: 21 })
}

test "two tabs that explore at once keep each other's finds" {
  set_time_limit(120s)
  first = open_page(journal: Save { station: 160 })
  second = open_page(journal: Save { station: 30 })
  first.click("Follow the water")
  second.click("Follow the water")
  expect becomes_true(20s, () => first.is_visible("Teapot") and second.is_visible("Enamel mug"))
  first.click("Notebook")
  expect first.texts(css(".notebook li b")).sorted() == ["Enamel mug", "Teapot"]
}

fn sample_ice(tab: BrowserTab) -> List<TestColor> {
  wait(1s)
  List.filled_by(40, i => tab.color_at(css(canvas), 300.0 + 10.0 * F64(i), 310.0))
}

test "none of the last glacier's ice is left in the picture of the next" {
  set_time_limit(120s)
  tab = open_overlook()
  first = sample_ice(tab)
  store(tab, Save { glacier: 2 })
  second = sample_ice(tab)
  tab.reload()
  expect second != first and second == sample_ice(tab)
}
