import json
import test_tabs { wait }
import ./helpers {
  apology, bad_link, finished, game_in_42, go_in, is_at_start_of, place_once_lit, question,
  save_key, saved_text, try_another, unread_text, visit_with,
}
import ./rules/expeditions { Expedition }
import ./rules/journal { Save }

with test_tabs

test "a link opens its glacier, and the game goes on from there, in order or by another link" {
  set_time_limit(120s)
  tab = visit_with(none, address: "/?glacier=58")
  expect is_at_start_of(tab, 58) and tab.address() == "/" and not tab.is_visible(bad_link)
  tab.reload()
  expect is_at_start_of(tab, 58)
  expect place_once_lit(tab) == "6 m down, 155 m along"

  try_another(tab)
  expect is_at_start_of(tab, 59)
  tab.reload()
  expect is_at_start_of(tab, 59)
  expect place_once_lit(tab) == "7 m down, 171 m along"

  tab.visit("/?from=chat&glacier=100")
  expect is_at_start_of(tab, 100) and tab.address() == "/"
  expect place_once_lit(tab) == "8 m down, 143 m along"
  try_another(tab)
  expect is_at_start_of(tab, 1)
  tab.visit("/?glacier=58&glacier=59")
  expect is_at_start_of(tab, 58) and tab.address() == "/"
}

test "following a link adds nothing to the history" {
  set_time_limit(120s)
  tab = visit_with(none, address: "/?before")
  tab.visit("/?glacier=58")
  tab.back()
  expect tab.address() == "/?before" and is_at_start_of(tab, 58)
  tab.forward()
  expect tab.address() == "/"
}

test "a first visit by a link that names no glacier says so, until a reload, and can be played" {
  set_time_limit(120s)
  value = each("0", "101", "-1", "058", "5.5", "abc", "", "999999999999999999999999999999")
  tab = visit_with(none, address: "/?glacier={value}")
  expect tab.is_visible(bad_link) and is_at_start_of(tab, 1)
  expect saved_text(tab) is none
  tab.click("Light the lamp")
  expect tab.is_visible("Read the wall")
  tab.reload()
  expect is_at_start_of(tab, 1) and not tab.is_visible(bad_link)
}

test "an address with only other parameters isn't a link" {
  address = each("/?from=chat", "/?myglacier=58", "/#?glacier=58")
  tab = visit_with(none, address: address)
  expect is_at_start_of(tab, 1) and not tab.is_visible(bad_link) and tab.address() == address
}

test "a link that names no glacier leaves the save as it was, even a damaged one" {
  set_time_limit(120s)
  text = each(game_in_42, `{"glacier":42}`, `{"glacier":42,"entr`)
  query = each("glacier", "glacier=%", "glacier=%2B58", "glacier=0&glacier=58")
  tab = visit_with(text, address: "/?{query}")
  expect tab.is_visible(bad_link) and not tab.is_visible(question) and tab.address() == "/"
  expect saved_text(tab) == text and tab.stored_keys(:local) == [save_key]
}

test "the ending speaks of a bad link too, and the next glacier doesn't" {
  ended = json.encode(Save { entries: finished(Expedition.all) })
  tab = visit_with(ended, address: "/?glacier=abc")
  expect tab.is_visible(bad_link) and tab.is_visible("Read the notebook")
  tab.click("Try another glacier")
  tab.click("Leave")
  expect is_at_start_of(tab, 2) and not tab.is_visible(bad_link)
}

test "a link to the glacier that's being played carries on there, and asks nothing" {
  (text, button) = each((game_in_42, "Carry on"), (`{"glacier":42,"station":30}`, "Light the lamp"))
  tab = visit_with(text, address: "/?glacier=42")
  expect tab.is_visible(button) and not tab.is_visible(question) and tab.address() == "/"
  expect saved_text(tab) == text
}

test "a tab that's exploring follows a link that's opened in another" {
  set_time_limit(120s)
  first = visit_with(none)
  go_in(first)
  first.key_down("right")
  second = visit_with(saved_text(first), address: "/?glacier=58")
  wait(2s)
  expect is_at_start_of(first, 58) and is_at_start_of(second, 58)
  expect saved_text(first) == json.encode(Save { glacier: 58 })
}

test "a link that replaces a damaged save says so, and keeps the old text" {
  damaged = `{"glacier":42,"entr`
  tab = visit_with(damaged, address: "/?glacier=58")
  expect is_at_start_of(tab, 58) and tab.is_visible(apology)
  expect unread_text(tab) == damaged
  tab.reload()
  expect is_at_start_of(tab, 58) and not tab.is_visible(apology)
}

test "a link is followed when nothing can be saved" {
  set_time_limit(120s)
  tab = visit_with(none)
  tab.set_storage_full(true)
  tab.visit("/?glacier=58")
  expect is_at_start_of(tab, 58)
  expect place_once_lit(tab) == "6 m down, 155 m along"
}
