import json
import test_tabs { BrowserTab, css, wait }
import ./helpers {
  canvas, chalk_reading, click_at, finished, kestrel_sought, open_overlook, open_page, pinch,
  press_times, reload, saved, saved_text, store, tap_at, visit_with,
}
import ./rules/expeditions { Expedition, Relic }
import ./rules/glacier { Glacier }
import ./rules/journal { Entry, Save }
import ./rules/wall { Chalk }

with test_tabs

fn read_wall_at(station: Int) -> BrowserTab {
  tab = open_page(journal: Save { station })
  tab.set_reduced_motion(true)
  tab.press("r")
  wait(1s)
  tab
}

test "the chalk counts from whichever ash is nearest, and stops where it's out of reach" {
  set_time_limit(120s)
  tab = read_wall_at(881)
  expect chalk_reading(tab) == "259 m along, 4 layers below the ash of 2010"
  press_times(tab, "down", 6)
  expect chalk_reading(tab) == "259 m along, 10 layers below the ash of 2010"
  tab.press("down")
  expect chalk_reading(tab) == "259 m along, 10 layers above the ash of 1989"
  press_times(tab, "down", 4)
  expect chalk_reading(tab) == "259 m along, 6 layers above the ash of 1989"
  press_times(tab, "down", 10)
  expect chalk_reading(tab) == "259 m along, 1 layer above the ash of 1989"
  expect not tab.is_visible("Cut here")
}

test "each button and each arrow moves the chalk its own way, and leaves the explorer standing" {
  set_time_limit(120s)
  tab = open_page(journal: Save { station: 881 })
  tab.click("Read the wall")
  is_by_keys = each(false, true)
  for (button, key, expected) in [
    ("One meter on", "right", "260 m along, 4 layers"),
    ("One layer up", "up", "260 m along, 3 layers"),
    ("One meter back", "left", "259 m along, 3 layers"),
    ("One layer down", "down", "259 m along, 4 layers"),
  ] {
    if is_by_keys { tab.press(key) } else { tab.click(button) }
    expect chalk_reading(tab) == "{expected} below the ash of 2010"
  }

  wait(1s)
  tab.press("escape")
  expect saved_text(tab) == json.encode(Save { station: 881 })
  expect tab.is_visible("Read the wall")
}

test "D, W, A and S move the chalk as the arrows do" {
  set_time_limit(120s)
  tab = read_wall_at(881)
  for (key, expected) in [
    ("d", "260 m along, 4 layers"),
    ("w", "260 m along, 3 layers"),
    ("a", "259 m along, 3 layers"),
    ("s", "259 m along, 4 layers"),
  ] {
    tab.press(key)
    expect chalk_reading(tab) == "{expected} below the ash of 2010"
  }
}

// Where a place on the wall is drawn from station 881, while the chalk is at `chalk`. A meter is
// 59.375 pixels, and the view slides 9/19 of the way to the chalk.
fn pixel_of(place: Chalk, chalk: Chalk) -> Vector {
  glacier = Glacier(1)
  explorer = Vector.at(glacier.tunnels.stations[881].at)
  middle = explorer.toward(Vector.at(chalk.place(glacier.ice)), 9.0 / 19.0)
  (Vector.at(place.place(glacier.ice)) - middle) * 59.375 + Vector { x: 250.0, y: 300.0 }
}

test "a tap takes the chalk to that layer and the nearest meter, and it's drawn there" {
  set_time_limit(120s)
  tab = read_wall_at(881)
  (start, wanted) = (Chalk { meters: 259, year: 2006 }, Chalk { meters: 262, year: 1999 })
  pixel = pixel_of(wanted, start).toward(pixel_of(Chalk { ..wanted, meters: 261 }, start), 0.4)
  click_at(tab, pixel.x, pixel.y)
  expect chalk_reading(tab) == "262 m along, 10 layers above the ash of 1989"
  wait(1s)
  drawn = pixel_of(wanted, wanted)
  tip = tab.color_at(css(canvas), drawn.x, drawn.y)
  expect (tip.r, tip.g, tip.b) == (255, 213, 126)

  // This corner is out of reach.
  click_at(tab, 480.0, 590.0)
  expect chalk_reading(tab) == "262 m along, 10 layers above the ash of 1989"
}

test "a click in the sky, outside the ring, leaves the chalk where it is" {
  set_time_limit(120s)
  tab = read_wall_at(0)
  press_times(tab, "down", 3)
  press_times(tab, "-", 4)
  wait(1s)
  expect chalk_reading(tab) == "118 m along, 13 layers above the ash of 2010"
  if each(true, false) { click_at(tab, 250.0, 20.0) } else { tap_at(tab, 250.0, 20.0) }
  expect chalk_reading(tab) == "118 m along, 13 layers above the ash of 2010"

  // This is sky too, but it's inside the ring.
  click_at(tab, 250.0, 200.0)
  expect chalk_reading(tab) == "118 m along, 16 layers above the ash of 2010"
}

// Zoomed right out, a meter is 26.72 pixels, and the explorer is in the middle of the view.
test "all round the ring, a click just outside it does nothing, and one well inside moves the chalk" {
  set_time_limit(120s)
  tab = read_wall_at(each(0, 881))
  press_times(tab, "-", 4)
  wait(1s)
  (middle, radius) = (Vector { x: 250.0, y: 300.0 }, 6.5 * 26.72)
  ways = List.filled_by(16, i => Vector { x: (0.39 * F64(i)).cos(), y: (0.39 * F64(i)).sin() })
  start = chalk_reading(tab)
  for way in ways {
    outside = middle + way * (radius + 2.0)
    click_at(tab, outside.x, outside.y)
    expect chalk_reading(tab) == start
  }

  inside = middle + ways[2] * (radius - 20.0)
  click_at(tab, inside.x, inside.y)
  expect chalk_reading(tab) != start

  // The ring's dashes are paler than the ice just beyond them.
  wait(1s)
  dashes = List.filled_by(40, i => {
    way = Vector { x: (1.0 + 0.02 * F64(i)).cos(), y: (1.0 + 0.02 * F64(i)).sin() }
    (on, beyond) = (middle + way * radius, middle + way * (radius + 4.0))
    tab.color_at(css(canvas), on.x, on.y).r - tab.color_at(css(canvas), beyond.x, beyond.y).r
  })

  expect dashes.count(paler => paler > 30) >= 10
}

test "a wall that's opened in the middle of a step is read from where that step ends" {
  set_time_limit(120s)
  tab = open_page(journal: Save { station: 875 })
  tab.key_down("right")
  wait(500ms)
  passed = tab.texts(css(".along"))
  tab.press("r")
  chalked = tab.texts(css(".along"))
  wait(2s)
  tab.press("escape")
  expect chalked != passed and tab.texts(css(".along")) == chalked
}

// Zoomed right in on a phone, a meter is 185 pixels, so three take the chalk well past the edge.
test "the chalk stays in view, and above the panel, while the camera is still catching up" {
  set_time_limit(120s)
  tab = read_wall_at(816)
  tab.resize(390, 800)
  pinch(tab, 5.0)
  wait(1s)
  expect chalk_reading(tab) == "514 m along, 7 layers below the ash of 1759"
  tab.set_reduced_motion(false)
  tab.set_frame_rate(60)
  wait(500ms)
  press_times(tab, "right", 3)
  wait(20ms)

  // It's held at 359 pixels across, and the next frame brings it in to 352.
  above_panel = List.filled_by(108, i => tab.color_at(css(canvas), 355.0, 4.0 * F64(i)))
  expect above_panel.any(color => (color.r, color.g, color.b) == (255, 213, 126))
}

// Spares a test the walk.
fn go_to(tab: BrowserTab, station: Int) {
  store(tab, Save { ..saved(tab), station })
  tab.reload()
  tab.press("escape")
}

// Opens the wall, steps the chalk this far on and down from where it starts, and cuts.
fn cut_at(tab: BrowserTab, meters_on: Int, layers_down: Int, expected: Str) {
  tab.press("escape")
  tab.press("r")
  press_times(tab, if meters_on < 0 { "left" } else { "right" }, meters_on.abs())
  press_times(tab, if layers_down < 0 { "up" } else { "down" }, layers_down.abs())
  expect chalk_reading(tab) == expected
  tab.click("Cut here")
}

fn miss(tab: BrowserTab) {
  tab.press("escape")
  tab.press("r")
  expect not tab.is_visible("You find nothing.")
  tab.click("Cut here")
  expect tab.is_visible("You find nothing.")
}

// The notebook's score of tins, and then each page's working.
fn noted(tab: BrowserTab) -> List<Text> {
  tab.press("n")
  texts = tab.texts(css(".notebook .tin-score, .notebook .working"))
  tab.click("Close")
  texts
}

test "there's no cutting until a party's fourth thing has been traced" {
  entries = finished([:station])[..3] + [Entry { relic: :knight }]
  tab = open_page(journal: Save { ..kestrel_sought, entries })
  tab.press("r")
  expect not tab.is_visible("Cut here")
  store(tab, kestrel_sought)
  expect tab.is_visible("Cut here")
}

test "three misses earn the working, even across a reload, and then a cut uncovers the tin" {
  set_time_limit(5m)
  tab = open_page(journal: kestrel_sought)
  tab.set_reduced_motion(true)
  cut_at(tab, 0, 12, "259 m along, 5 layers above the ash of 1989")
  expect tab.texts(css(".miss")) == ["You find nothing."]
  press_times(tab, "up", 2)
  expect tab.texts(css(".miss")).join("") == ""
  tab.click("Cut here")
  expect noted(tab) == ["0 of 5 tins, in 2 cuts"]

  reload(tab)
  cut_at(tab, -2, 11, "257 m along, 6 layers above the ash of 1989")
  expect noted(tab) == ["0 of 5 tins, in 3 cuts", "Try 259 m along, in the layer of 1995."]
  tab.press("right")
  tab.click("Cut here")
  expect tab.texts(css(".side h2")) == ["Buried tin"]
  wait(1s)
  expect tab.texts(css(".calendar")) == ["1995"] and tab.has_text(css(".facts"), "224 m from")
  expect noted(tab) == ["1 of 5 tins, in 4 cuts"]

  reload(tab)
  expect noted(tab) == ["1 of 5 tins, in 4 cuts"]
  tab.press("r")
  expect tab.is_visible("One layer up") and not tab.is_visible("Cut here")
}

test "a first cut that's 1.4 m past the tin uncovers it" {
  set_time_limit(120s)
  tab = open_page(journal: kestrel_sought)
  cut_at(tab, 2, 11, "261 m along, 6 layers above the ash of 1989")
  expect noted(tab) == ["1 of 5 tins, in 1 cut"]
}

// Each tin's station, the steps from there to its page's meters plus its carried meters, and what
// the panel then says.
table way_to(party: Expedition) -> (Int, Int, Int, Str) {
  :station => (881, 0, 11, "259 m along, 6 layers above the ash of 1989")
  :film    => (147, 2, -12, "276 m along, 4 layers above the ash of 1920")
  :ascent  => (251, 1, 10, "398 m along, 6 layers below the ash of 1876")
  :survey  => (423, 2, -15, "599 m along, 1 layer above the ash of 1805")
  :bell    => (816, 3, 11, "517 m along, 9 layers above the ash of 1732")
}

fn cut_for(tab: BrowserTab, party: Expedition) {
  (station, meters_on, layers_down, expected) = way_to(party)
  if saved(tab).station != station { go_to(tab, station) }
  cut_at(tab, meters_on, layers_down, expected)
}

test "a cut at a tin whose page hasn't been earned is a miss like any other" {
  set_time_limit(120s)
  tab = open_page(journal: Save { ..kestrel_sought, station: 251 })
  cut_for(tab, :ascent)
  expect tab.texts(css(".miss")) == ["You find nothing."] and saved(tab).misses == 1
  both = Save { ..saved(tab), entries: finished([:station, :ascent]) }
  store(tab, both)
  tab.click("Cut here")
  expect noted(tab) == ["1 of 5 tins, in 2 cuts"] and saved(tab).tins == [:ascent]
}

test "a finished game from before there were tins has all five to find, until it moves on" {
  set_time_limit(5m)
  entries = Relic.all.map(relic => Entry { relic, is_traced: true, guess: 1806 })
  tab = visit_with(`{"glacier":1,"entries":` + json.encode(entries) + `,"station":9,"walked":[9]}`)
  expect tab.texts(css(".score")) == ["20 of 20 traced, and 2 dated exactly."]
  expect tab.texts(css(".tin-score")) == ["0 of 5 tins, in 0 cuts"]
  tab.click("Back to the tunnels")
  expect tab.is_disabled("Follow the water")

  for party in Expedition.all { cut_for(tab, party) }
  tab.reload()
  expect tab.texts(css(".tin-score")) == ["5 of 5 tins, in 5 cuts"]
    and saved(tab).entries == entries
  tab.click("Read the notebook")
  expect tab.count(css(".diary")) == 5 and tab.count(css(".uncovered")) == 5
  tab.click("Ledger")
  expect tab.count(css("tbody tr")) == 20

  tab.click(css(".notebook footer button", text: "Try another glacier"))
  tab.click("Leave")
  wait(1s)
  tab.press("n")
  expect saved(tab) == Save { glacier: 2 } and tab.is_visible("Glacier 2 of 100")
  expect tab.count(css(".diary, .uncovered, .tin-score")) == 0
}

test "each tin ends the run of misses, and takes the working off every page" {
  set_time_limit(5m)
  tab = open_overlook(journal: Save { entries: finished(Expedition.all), station: 881 })
  for _ in 0..2 { miss(tab) }
  cut_for(tab, :station)
  for _ in 0..2 { miss(tab) }
  expect noted(tab) == ["1 of 5 tins, in 5 cuts"]
  miss(tab)
  expect noted(tab) == [
    "1 of 5 tins, in 6 cuts",
    "Try 276 m along, in the layer of 1924.",
    "Try 398 m along, in the layer of 1870.",
    "Try 599 m along, in the layer of 1806.",
    "Try 517 m along, in the layer of 1741.",
  ]
  cut_for(tab, :film)
  expect noted(tab) == ["2 of 5 tins, in 7 cuts"]
}

test "a tin can lie in the ash itself" {
  set_time_limit(120s)
  tab = open_page(journal: Save { glacier: 100, entries: finished([:bell]), station: 743 })
  cut_at(tab, -2, 21, "383 m along, On the ash of 1738")
  expect noted(tab) == ["1 of 5 tins, in 1 cut"]
}

// Where the chalk rests on a phone that's zoomed right in, from station 816. The view slides all
// but 1/7.6 of the way to it, and 432 pixels of height are left for it.
fn is_chalk_shown(tab: BrowserTab, chalk: Chalk) -> Bool {
  glacier = Glacier(1)
  away = Vector.at(chalk.place(glacier.ice)) - Vector.at(glacier.tunnels.stations[816].at)
  pixel = away * (390.0 / 16.0) + Vector { x: 195.0, y: 216.0 }
  wait(500ms)
  tip = tab.color_at(css(canvas), pixel.x, pixel.y)
  (tip.r, tip.g, tip.b) == (255, 213, 126) and pixel.y + 7.0 < tab.bounding_box(css(".side")).y
}

test "on a phone, by touch alone, the wall zooms until it can be read, and a tin is uncovered" {
  set_time_limit(5m)
  tab = open_page(
    journal: Save { entries: finished([:bell]), station: 816 },
    has_touch_screen: true,
  )
  tab.resize(390, 800)
  tab.set_reduced_motion(true)
  tab.tap("Read the wall")
  expect is_chalk_shown(tab, Chalk { meters: 514, year: 1752 })
  pinch(tab, 4.0)
  expect chalk_reading(tab) == "514 m along, 7 layers below the ash of 1759"
  expect is_chalk_shown(tab, Chalk { meters: 514, year: 1752 })
  for meters in 515..=517 {
    tab.tap("One meter on")
    expect is_chalk_shown(tab, Chalk { meters, year: 1752 })
  }

  for year in reverse 1741..1752 {
    tab.tap("One layer down")
    expect is_chalk_shown(tab, Chalk { meters: 517, year })
  }

  // The chalk is now 262 pixels across and 302 down, and its layer goes 10 above and below that.
  for down in [-10.0, 10.0] {
    tap_at(tab, 262.0, 302.0 + down)
    expect chalk_reading(tab) == "517 m along, 9 layers above the ash of 1732"
  }

  expect not tab.overflows_horizontally(css(".side"))
  tab.tap("Cut here")
  expect tab.texts(css(".side h2")) == ["Buried tin"] and saved(tab).tins == [:bell]
}

test "a cut is judged by the newest save, whatever this tab has heard" {
  set_time_limit(120s)
  tab = open_page(journal: kestrel_sought)
  cut_at(tab, 0, 0, "259 m along, 4 layers below the ash of 2010")
  press_times(tab, "down", 11)
  two_pages = Save { ..kestrel_sought, entries: finished([:station, :film]), cuts: 6, misses: 2 }
  (newest, expected) = each(
    (two_pages, Save { ..two_pages, tins: [:station], cuts: 7, misses: 0 }),
    (
      Save { ..kestrel_sought, tins: [:station], cuts: 2 },
      Save { ..kestrel_sought, tins: [:station], cuts: 2 },
    ),
    (Save { ..two_pages, glacier: 2 }, Save { ..two_pages, glacier: 2 }),
  )

  store(tab, newest, is_heard: false)
  tab.click("Cut here")
  expect saved(tab) == expected and tab.is_visible("Buried tin") == (newest.glacier == 1)
}

test "a cut at an uncovered tin is a miss, but shows the tin to a tab that hadn't heard of it" {
  set_time_limit(120s)
  two_pages = Save { ..kestrel_sought, entries: finished([:station, :film]) }
  tab = open_page(journal: two_pages)
  is_heard = each(true, false)
  store(tab, Save { ..two_pages, tins: [:station], cuts: 1 }, is_heard: is_heard)
  cut_for(tab, :station)
  expect saved(tab) == Save { ..two_pages, tins: [:station], cuts: 2, misses: 1 }
  expect tab.is_visible("You find nothing.") == is_heard
  expect tab.is_visible("Buried tin") != is_heard
}

test "two tabs that cut by turns share one count, and one run of misses" {
  set_time_limit(120s)
  tabs = List.filled_by(2, _ => open_page(journal: kestrel_sought))
  for i in 0..3 { miss(tabs[i % 2]) }
  expect noted(tabs[1]) == ["0 of 5 tins, in 3 cuts", "Try 259 m along, in the layer of 1995."]
  cut_for(tabs[1], :station)
  expect not tabs[0].is_visible("Cut here") and noted(tabs[0]) == ["1 of 5 tins, in 4 cuts"]
}

test "on a phone held either way, nothing covers the distances, and the cut needs no scrolling" {
  set_time_limit(120s)
  tab = open_page(journal: Save { ..kestrel_sought, station: 423 }, has_touch_screen: true)
  for (width, height) in [(320, 480), (390, 800), (568, 320), (844, 340)] {
    tab.resize(width, height)
    tab.press("escape")
    expect not tab.bounding_box(css(".toolbar")).overlaps(tab.bounding_box(css(".whereabouts")))
    tab.press("r")
    (panel, button) = (tab.bounding_box(css(".side")), tab.bounding_box("Cut here"))
    expect button.y + button.height <= panel.y + panel.height
    expect not tab.overflows_horizontally(css(".side"))
  }
}
