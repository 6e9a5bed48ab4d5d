import json
import test_tabs { BrowserTab, becomes_true, css, wait }
import ./helpers {
  apology, beside, finished, follow_water_to, go_in, save_key, saved, saved_text, store_text,
  unread_text, visit_with,
}
import ./rules/expeditions { Expedition }
import ./rules/journal { Entry, Save }

with test_tabs

const bad_link = "That link doesn't name a glacier."
const question = "Leave this glacier?"

const played = json.encode(Save {
  glacier: 42,
  entries: [Entry { relic: :mug, is_traced: true, guess: 1990 }],
  station: 30,
})

fn is_at_start_of(tab: BrowserTab, number: Int) -> Bool {
  tab.is_visible("Glacier {number} of 100") and tab.is_visible("Light the lamp")
}

fn place_once_lit(tab: BrowserTab) -> Text {
  go_in(tab)
  tab.texts(css(".depth, .along")).join(", ")
}

fn try_another(tab: BrowserTab) {
  tab.click("Notebook")
  tab.click("Try another glacier")
}

test "a link opens its glacier, and the game goes on from there, in order or by another link" {
  set_time_limit(120s)
  tab = visit_with(none, address: "/?glacier=58")
  expect is_at_start_of(tab, 58) and tab.address() == "/" and not tab.is_visible(bad_link)
  tab.reload()
  expect is_at_start_of(tab, 58)
  expect place_once_lit(tab) == "6 m down, 155 m along"

  try_another(tab)
  expect is_at_start_of(tab, 59)
  tab.reload()
  expect is_at_start_of(tab, 59)
  expect place_once_lit(tab) == "7 m down, 171 m along"

  tab.visit("/?from=chat&glacier=100")
  expect is_at_start_of(tab, 100) and tab.address() == "/"
  expect place_once_lit(tab) == "8 m down, 143 m along"
  try_another(tab)
  expect is_at_start_of(tab, 1)
  tab.visit("/?glacier=58&glacier=59")
  expect is_at_start_of(tab, 58) and tab.address() == "/"
}

test "following a link adds nothing to the history" {
  set_time_limit(120s)
  tab = visit_with(none, address: "/?before")
  tab.visit("/?glacier=58")
  tab.back()
  expect tab.address() == "/?before" and is_at_start_of(tab, 58)
  tab.forward()
  expect tab.address() == "/"
}

test "a first visit by a link that names no glacier says so, until a reload, and can be played" {
  set_time_limit(120s)
  value = each("0", "101", "-1", "058", "5.5", "abc", "", "999999999999999999999999999999")
  tab = visit_with(none, address: "/?glacier={value}")
  expect tab.is_visible(bad_link) and is_at_start_of(tab, 1)
  expect saved_text(tab) is none
  tab.click("Light the lamp")
  expect tab.is_visible("Read the wall")
  tab.reload()
  expect is_at_start_of(tab, 1) and not tab.is_visible(bad_link)
}

test "an address with only other parameters isn't a link" {
  address = each("/?from=chat", "/?myglacier=58", "/#?glacier=58")
  tab = visit_with(none, address: address)
  expect is_at_start_of(tab, 1) and not tab.is_visible(bad_link) and tab.address() == address
}

test "a link that names no glacier leaves the save as it was, even a damaged one" {
  set_time_limit(120s)
  text = each(played, `{"glacier":42}`, `{"glacier":42,"entr`)
  query = each("glacier", "glacier=%", "glacier=%2B58", "glacier=0&glacier=58")
  tab = visit_with(text, address: "/?{query}")
  expect tab.is_visible(bad_link) and not tab.is_visible(question) and tab.address() == "/"
  expect saved_text(tab) == text and tab.stored_keys(:local) == [save_key]
}

test "the ending speaks of a bad link too, and the next glacier doesn't" {
  ended = json.encode(Save { entries: finished(Expedition.all) })
  tab = visit_with(ended, address: "/?glacier=abc")
  expect tab.is_visible(bad_link) and tab.is_visible("Read the notebook")
  tab.click("Try another glacier")
  tab.click("Leave")
  expect is_at_start_of(tab, 2) and not tab.is_visible(bad_link)
}

test "a link asks before it empties a notebook, and anything but a yes keeps the game" {
  set_time_limit(120s)
  tab = visit_with(played, address: "/?glacier=58")
  expect tab.is_visible(question) and saved_text(tab) == played
  expect tab.has_text(css("dialog"), "leads to glacier 58. Your finds in glacier 42 will be lost")
  match each("stay", "escape", "enter", "reload") {
    "stay" => tab.click("Stay")
    "reload" => tab.reload()
    key => tab.press(key)
  }

  expect not tab.is_visible(question) and not tab.is_visible(bad_link) and tab.address() == "/"
  expect tab.is_visible("Glacier 42 of 100") and tab.is_focused("Carry on")
  expect saved_text(tab) == played
}

test "after a yes, a link starts its glacier with nothing of the last" {
  set_time_limit(120s)
  tab = visit_with(played, address: "/?glacier=58")
  tab.click("Leave")
  expect is_at_start_of(tab, 58)
  expect saved_text(tab) == json.encode(Save { glacier: 58 })
  expect place_once_lit(tab) == "6 m down, 155 m along"
}

test "a link to the glacier that's being played carries on there, and asks nothing" {
  (text, button) = each((played, "Carry on"), (`{"glacier":42,"station":30}`, "Light the lamp"))
  tab = visit_with(text, address: "/?glacier=42")
  expect tab.is_visible(button) and not tab.is_visible(question) and tab.address() == "/"
  expect saved_text(tab) == text
}

test "a yes to a link doesn't erase a game that another tab has begun meanwhile" {
  set_time_limit(120s)
  tab = visit_with(played, address: "/?glacier=58")
  number = each(43, 58)
  begun = json.encode(beside(:axe, number: number))
  store_text(tab, begun, is_heard: each(true, false))
  wait(1s)
  tab.click("Leave")
  wait(1s)
  expect saved_text(tab) == begun
  expect tab.is_visible("Glacier {number} of 100") and tab.is_visible("Carry on")
}

test "a tab that's exploring follows a link that's opened in another" {
  set_time_limit(120s)
  first = visit_with(none)
  go_in(first)
  first.key_down("right")
  second = visit_with(saved_text(first), address: "/?glacier=58")
  wait(2s)
  expect is_at_start_of(first, 58) and is_at_start_of(second, 58)
  expect saved_text(first) == json.encode(Save { glacier: 58 })
}

test "a link that replaces a damaged save says so, and keeps the old text" {
  damaged = `{"glacier":42,"entr`
  tab = visit_with(damaged, address: "/?glacier=58")
  expect is_at_start_of(tab, 58) and tab.is_visible(apology)
  expect unread_text(tab) == damaged
  tab.reload()
  expect is_at_start_of(tab, 58) and not tab.is_visible(apology)
}

test "a link is followed when nothing can be saved" {
  set_time_limit(120s)
  tab = visit_with(none)
  tab.set_storage_full(true)
  tab.visit("/?glacier=58")
  expect is_at_start_of(tab, 58)
  expect place_once_lit(tab) == "6 m down, 155 m along"
}

const with_clog = `{"glacier":42,"entries":[{"relic":"clog"}]}`

test "a yes doesn't erase a game that another tab has begun meanwhile in the same glacier" {
  set_time_limit(5m)
  is_link = each(true, false)
  asking = visit_with(with_clog, address: if is_link { "/?glacier=58" } else { "/" })
  if not is_link {
    go_in(asking)
    try_another(asking)
  }

  asking.hide()
  other = visit_with(with_clog, address: "/?glacier=43")
  other.click("Leave")
  other.visit("/?glacier=42")
  follow_water_to(other, "Enamel mug")
  begun = saved(other)
  asking.show()
  asking.click("Leave")
  wait(1s)
  expect saved(other) == begun and (begun.glacier, begun.entries) == (42, [Entry { relic: :mug }])
}

test "a yes tells apart two games in one glacier that have gone just the same way" {
  set_time_limit(5m)
  asking = visit_with(none, address: "/?glacier=42")
  follow_water_to(asking, "Enamel mug")
  asked_about = saved(asking)
  try_another(asking)
  asking.hide()
  other = visit_with(none, address: "/?glacier=42")
  follow_water_to(other, "Enamel mug")
  begun = saved(other)
  expect Save { ..begun, mark: asked_about.mark } == asked_about
  asking.show()
  asking.click("Leave")
  wait(1s)
  expect saved(other) == begun
}

test "a yes leaves a game that couldn't be saved" {
  set_time_limit(5m)
  tab = visit_with(`{"glacier":42}`)
  tab.set_storage_full(true)
  follow_water_to(tab, "Enamel mug")
  try_another(tab)
  tab.click("Leave")
  expect is_at_start_of(tab, 43)
}

test "a yes still leaves a game that another tab has only played on in" {
  set_time_limit(5m)
  asking = visit_with(with_clog, address: "/?glacier=58")
  asking.hide()
  follow_water_to(visit_with(with_clog), "Enamel mug")
  asking.show()
  asking.click("Leave")
  expect saved(asking) == Save { glacier: 58 } and is_at_start_of(asking, 58)
}
