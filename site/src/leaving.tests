import json
import test_tabs { css, wait }
import ./helpers {
  bad_link, beside, follow_water_to, game_in_42, go_in, is_at_start_of, open_page, place_once_lit,
  question, saved, saved_text, store_text, try_another, visit_with,
}
import ./rules/journal { Entry, Save }

with test_tabs

test "leaving for another glacier asks first, and then empties the notebook" {
  set_time_limit(120s)
  tab = open_page(journal: beside(:chapel_key))
  try_another(tab)
  tab.click("Stay")
  expect tab.is_visible("Still to rewind") and tab.is_visible("Glacier 1 of 100")
  tab.click("Try another glacier")
  tab.click("Leave")
  wait(1s)
  tab.click("Light the lamp")
  tab.click("Notebook")
  expect not tab.is_visible("Still to rewind") and tab.is_visible("Glacier 2 of 100")
}

test "the first glacier comes after the last" {
  tab = open_page(journal: Save { glacier: 100 })
  try_another(tab)
  tab.click("Light the lamp")
  tab.click("Notebook")
  expect tab.is_visible("Glacier 1 of 100")
}

test "a link asks before it empties a notebook, and anything but a yes keeps the game" {
  set_time_limit(120s)
  tab = visit_with(game_in_42, address: "/?glacier=58")
  expect tab.is_visible(question) and saved_text(tab) == game_in_42
  expect tab.has_text(css("dialog"), "leads to glacier 58. Your finds in glacier 42 will be lost")
  match each("stay", "escape", "enter", "reload") {
    "stay" => tab.click("Stay")
    "reload" => tab.reload()
    key => tab.press(key)
  }

  expect not tab.is_visible(question) and not tab.is_visible(bad_link) and tab.address() == "/"
  expect tab.is_visible("Glacier 42 of 100") and tab.is_focused("Carry on")
  expect saved_text(tab) == game_in_42
}

test "after a yes, a link starts its glacier with nothing of the last" {
  set_time_limit(120s)
  tab = visit_with(game_in_42, address: "/?glacier=58")
  tab.click("Leave")
  expect is_at_start_of(tab, 58)
  expect saved_text(tab) == json.encode(Save { glacier: 58 })
  expect place_once_lit(tab) == "6 m down, 155 m along"
}

// A tab that has been frozen in the background misses what the others save.
test "a tab whose notebook looks empty still asks before it erases another tab's finds" {
  set_time_limit(120s)
  tab = open_page()
  tab.click("Notebook")
  unheard = json.encode(Save { entries: [Entry { relic: :mug, is_traced: true, guess: 1993 }] })
  store_text(tab, unheard, is_heard: false)
  tab.click("Try another glacier")
  expect saved_text(tab) == unheard
  tab.click("Stay")
  expect saved_text(tab) == unheard
  expect tab.texts(css(".score")) == ["1 of 20 traced, and 1 dated exactly"]
}

test "agreeing to leave one glacier doesn't erase the next, which another tab has begun" {
  set_time_limit(120s)
  tab = open_page(journal: beside(:mug))
  try_another(tab)
  begun = json.encode(Save { glacier: 2, entries: [Entry { relic: :axe }] })
  store_text(tab, begun, is_heard: each(true, false))
  wait(1s)
  tab.click("Leave")
  wait(1s)
  expect saved_text(tab) == begun and tab.is_visible("Carry on")
}

test "a yes to a link doesn't erase a game that another tab has begun meanwhile" {
  set_time_limit(120s)
  tab = visit_with(game_in_42, address: "/?glacier=58")
  number = each(43, 58)
  begun = json.encode(beside(:axe, number: number))
  store_text(tab, begun, is_heard: each(true, false))
  wait(1s)
  tab.click("Leave")
  wait(1s)
  expect saved_text(tab) == begun
  expect tab.is_visible("Glacier {number} of 100") and tab.is_visible("Carry on")
}

const with_clog = `{"glacier":42,"entries":[{"relic":"clog"}]}`

test "a yes doesn't erase a game that another tab has begun meanwhile in the same glacier" {
  set_time_limit(5m)
  is_link = each(true, false)
  asking = visit_with(with_clog, address: if is_link { "/?glacier=58" } else { "/" })
  if not is_link {
    go_in(asking)
    try_another(asking)
  }

  asking.hide()
  other = visit_with(with_clog, address: "/?glacier=43")
  other.click("Leave")
  other.visit("/?glacier=42")
  follow_water_to(other, "Enamel mug")
  begun = saved(other)
  asking.show()
  asking.click("Leave")
  wait(1s)
  expect saved(other) == begun and (begun.glacier, begun.entries) == (42, [Entry { relic: :mug }])
}

test "a yes tells apart two games in one glacier that have gone just the same way" {
  set_time_limit(5m)
  asking = visit_with(none, address: "/?glacier=42")
  follow_water_to(asking, "Enamel mug")
  asked_about = saved(asking)
  try_another(asking)
  asking.hide()
  other = visit_with(none, address: "/?glacier=42")
  follow_water_to(other, "Enamel mug")
  begun = saved(other)
  expect Save { ..begun, mark: asked_about.mark } == asked_about
  asking.show()
  asking.click("Leave")
  wait(1s)
  expect saved(other) == begun
}

test "a yes leaves a game that couldn't be saved" {
  set_time_limit(5m)
  tab = visit_with(`{"glacier":42}`)
  tab.set_storage_full(true)
  follow_water_to(tab, "Enamel mug")
  try_another(tab)
  tab.click("Leave")
  expect is_at_start_of(tab, 43)
}

test "a yes still leaves a game that another tab has only played on in" {
  set_time_limit(5m)
  asking = visit_with(with_clog, address: "/?glacier=58")
  asking.hide()
  follow_water_to(visit_with(with_clog), "Enamel mug")
  asking.show()
  asking.click("Leave")
  expect saved(asking) == Save { glacier: 58 } and is_at_start_of(asking, 58)
}
