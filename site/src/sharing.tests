import json
import test_tabs { BrowserTab, css, open_blank_tab, wait }
import ./helpers {
  bad_link, beside, finished, go_in, open_overlook, saved, store, visit_by_touch, visit_with,
}
import ./rules/expeditions { Expedition, Relic }
import ./rules/journal { Save }

with test_tabs

const site = "https://page.test"
const ended = Save { glacier: 100, entries: finished(Expedition.all) }

type Refuser {}

Refuser is Copier {
  fn write(self, _text: Str) -> Copier.write { :refused }
}

// Puts the explorer beside a thing, in the game that's saved, and has them rewind it. It gives the
// year in which the rewind ends.
fn trace_thing(tab: BrowserTab, relic: Relic) -> Text {
  save = saved(tab)
  store(tab, beside(relic, earlier: save.entries, number: save.glacier))
  tab.reload()
  go_in(tab)
  tab.click("Examine")
  tab.click("Just rewind")
  tab.click("Skip to the surface")
  year = copy tab.texts(css(".calendar"))[0]
  tab.click("Step back")
  year
}

test "a copied link takes a friend to the same glacier and tins, with none of the sender's game" {
  set_time_limit(120s)
  sender = visit_with(none, address: "/?glacier=58&from=chat")
  expect trace_thing(sender, :mug) == "1992"
  sender.click("Notebook")
  expect not sender.is_visible("Link copied.")
  sender.click("Copy link")
  expect sender.is_visible("Link copied.") and sender.copied() == "{site}/?glacier=58"
  expect sender.count(css(".shown-link")) == 0

  friend = open_blank_tab(browser: "friend")
  friend.resize(900, 600)
  friend.set_frame_rate(2)
  friend.visit(sender.copied()?.strip_prefix(site) else panic("it's this site's"))
  sender.close()
  go_in(friend)
  friend.click("Notebook")
  expect friend.is_visible("Glacier 58 of 100")
  expect friend.texts(css(".score")) == ["0 of 20 traced, and 0 dated exactly"]
  for relic in Expedition.station.relics() { _ = trace_thing(friend, relic) }
  friend.click("Notebook")
  expect friend.texts(css(".diary p"))
    == ["In our last summer we buried a tin, 202 m from the head of the glacier."]
}

test "a copied link has the page's path, and none of its query or fragment" {
  path = each("/", "/games/ice/")
  tab = visit_with(json.encode(ended), address: "{path}?from=chat#top")
  tab.click("Copy link")
  expect tab.is_visible("Link copied.") and tab.copied() == "{site}{path}?glacier=100"
  tab.visit("{path}?glacier=100")
  expect tab.address() == path
}

test "a link that the browser won't copy is shown instead" with Copier = Refuser {} {
  tab = open_overlook(journal: ended)
  if each(false, true) { tab.click("Read the notebook") }
  tab.click("Copy link")
  expect tab.texts(css(".shown-link")) == ["{site}/?glacier=100"]
  expect not tab.is_visible("Link copied.") and tab.copied() is none
}

test "what was said of one glacier's link isn't said of another's" {
  tab = open_overlook(journal: ended)
  tab.click("Copy link")
  expect tab.is_visible("Link copied.")
  store(tab, Save { ..ended, glacier: 7 })
  wait(1s)
  expect not tab.is_visible("Link copied.")
  tab.click("Copy link")
  expect tab.copied() == "{site}/?glacier=7"
}

// Each of these has to be whole, within the window, and clear of the others.
fn expect_to_fit(tab: BrowserTab, parts: Str, width: Int, height: Int) {
  boxes = tab.bounding_boxes(css(parts))
  expect not boxes.is_empty()
  for i, box in boxes {
    expect box.x >= 0.0 and box.x + box.width <= F64(width)
    expect box.y >= 0.0 and box.y + box.height <= F64(height)
    expect not boxes[..i].any(other => other.overlaps(box))
  }
}

const overlook_parts = ".overlook :is(h1, p, button)"
const footer_parts = ".notebook > footer :is(small, p, button)"

test "on a phone, the ending says its glacier, and each of its buttons can be tapped" {
  set_time_limit(120s)
  (width, height) = each((390, 800), (320, 480))
  tab = visit_by_touch(json.encode(ended), width, height)
  tab.set_reduced_motion(true)
  expect tab.is_visible("Glacier 100 of 100")
  expect_to_fit(tab, overlook_parts, width, height)
  tab.tap("Copy link")
  expect tab.is_visible("Link copied.") and tab.copied() == "{site}/?glacier=100"
  expect_to_fit(tab, overlook_parts, width, height)
  tab.tap("Try another glacier")
  tab.tap("Stay")
  tab.tap("Read the notebook")
  tab.tap("Close")
  tab.tap("Back to the tunnels")
  expect tab.is_visible("Read the wall")
}

test "on a phone, a link that wasn't copied is shown whole, with no sideways scrolling"
    with Copier = Refuser {} {
  set_time_limit(120s)
  (width, height) = each((390, 800), (320, 480))
  path = each("/", "/somebody/games/whattheglacierkeptandwhereitkeptit/")
  tab = visit_by_touch(json.encode(ended), width, height, address: path)
  tab.set_reduced_motion(true)
  tab.tap("Copy link")
  expect tab.texts(css(".shown-link")) == ["{site}{path}?glacier=100"]
  expect not tab.is_visible("Link copied.")
  expect_to_fit(tab, overlook_parts, width, height)
  for part in ["html", ".overlook", ".shown-link"] {
    expect not tab.overflows_horizontally(css(part))
  }

  tab.tap("Read the notebook")
  tab.tap("Copy link")
  expect_to_fit(tab, footer_parts, width, height)
  for part in [".notebook", ".notebook .shown-link"] {
    expect not tab.overflows_horizontally(css(part))
  }
}

// A click moves the focus, so that shows whether a tap sent one.
test "a tap on a link that's shown sends the click that selects it, and one on the title doesn't"
    with Copier = Refuser {} {
  set_time_limit(120s)
  tab = visit_by_touch(json.encode(ended), 390, 800)
  tab.tap("Copy link")
  tab.tap(css("h1"))
  expect tab.is_focused("Copy link")
  tab.tap(css(".shown-link"))
  expect not tab.is_focused("Copy link")
}

test "a bad link's sentence fits a small phone, with a damaged save's or with the ending" {
  set_time_limit(120s)
  tab = visit_by_touch(each("damaged", json.encode(ended)), 320, 480, address: "/?glacier=0")
  tab.set_reduced_motion(true)
  expect tab.is_visible(bad_link)
  expect_to_fit(tab, overlook_parts, 320, 480)
}
