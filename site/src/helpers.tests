// What the page tests share. In the first glacier, the mug was lost in 1993, four layers above the
// ash of 1989, and the teapot in 1868, eight layers below the ash of 1876.
import json
import test_tabs { BrowserTab, becomes_true, css, open_blank_tab, wait }
import ./rules/expeditions { Expedition, Relic }
import ./rules/glacier { Glacier, GlacierNumber }
import ./rules/journal { Entry, Save }
import ./rules/vector { Vector }

pub const canvas = "#glacier"
pub const save_key = "journal"
pub const apology = "Your saved game couldn't be read, so this is a new one."
pub const bad_link = "That link doesn't name a glacier."
pub const question = "Leave this glacier?"

pub const game_in_42 = json.encode(Save {
  glacier: 42,
  entries: [Entry { relic: :mug, is_traced: true, guess: 1990 }],
  station: 30,
})

// Station Kestrel's page has been earned, and the explorer stands beside its buried tin.
pub const kestrel_sought = Save { entries: finished([:station]), station: 881 }

// The save just as the browser has it, which may be missing or damaged.
pub fn saved_text(tab: BrowserTab) -> Text? { tab.stored(:local, save_key) }

pub fn saved(tab: BrowserTab) -> Save {
  json.try_decode<Save>(saved_text(tab) else "") else panic("the save can be read")
}

// What has been kept of a save that couldn't be read.
pub fn unread_text(tab: BrowserTab) -> Text? { tab.stored(:local, "{save_key}.unread") }

// The page takes these for another tab's saves. One that's frozen in the background doesn't hear.
pub fn store_text(tab: BrowserTab, text: Str?, is_heard: Bool = true) {
  tab.store(:local, save_key, text, is_heard: is_heard)
}

pub fn store(tab: BrowserTab, save: Save, is_heard: Bool = true) {
  store_text(tab, json.encode(save), is_heard: is_heard)
}

// Frames are slow to paint without a GPU, so these tests ask for few of them.
pub fn visit_with(text: Str?, has_touch_screen: Bool = false, address: Str = "/") -> BrowserTab {
  tab = open_blank_tab()
  if has_touch_screen { tab.add_touch_screen() }
  tab.resize(900, 600)
  tab.set_frame_rate(2)
  store_text(tab, text)
  tab.visit(address)
  tab
}

pub fn open_overlook(journal: Save = Save {}, has_touch_screen: Bool = false) -> BrowserTab {
  visit_with(json.encode(journal), has_touch_screen: has_touch_screen)
}

pub fn open_page(journal: Save = Save {}, has_touch_screen: Bool = false) -> BrowserTab {
  tab = open_overlook(journal: journal, has_touch_screen: has_touch_screen)
  go_in(tab)
  tab
}

// This stops at the first screen, as `visit_with` does.
pub fn visit_by_touch(text: Str?, width: Int, height: Int, address: Str = "/") -> BrowserTab {
  tab = visit_with(text, has_touch_screen: true, address: address)
  tab.resize(width, height)
  tab
}

pub fn go_in(tab: BrowserTab) {
  tab.click(css(".invitation .primary"))
  wait(3s)
}

pub fn reload(tab: BrowserTab) {
  tab.reload()
  go_in(tab)
}

// Goes in from the first screen, and follows the water as far as the find with this heading.
pub fn follow_water_to(tab: BrowserTab, find: Str) {
  go_in(tab)
  tab.click("Follow the water")
  expect becomes_true(60s, () => tab.is_visible(find))
}

pub fn is_at_start_of(tab: BrowserTab, number: Int) -> Bool {
  tab.is_visible("Glacier {number} of 100") and tab.is_visible("Light the lamp")
}

pub fn place_once_lit(tab: BrowserTab) -> Text {
  go_in(tab)
  tab.texts(css(".depth, .along")).join(", ")
}

pub fn try_another(tab: BrowserTab) {
  tab.click("Notebook")
  tab.click("Try another glacier")
}

// The journal of someone who has just found a relic, after making these other entries.
pub fn beside(relic: Relic, earlier: List<Entry> = [], number: GlacierNumber = 1) -> Save {
  glacier = Glacier(number)
  Save {
    glacier: number,
    entries: earlier + [Entry { relic }],
    station: glacier.tunnels.nearest(glacier.find(relic).at),
  }
}

// The entries of someone who has traced all of these parties' things.
pub fn finished(parties: [Expedition]) -> List<Entry> {
  parties.flat_map(party => party.relics()).map(relic => Entry { relic, is_traced: true })
}

pub fn depth(tab: BrowserTab) -> Int {
  (meters, _) = tab.texts(css(".depth"))[0].cut(' ')
  meters.to_int() else panic("the depth is a number")
}

pub fn click_at(tab: BrowserTab, x: F64, y: F64) {
  tab.point_at(css(canvas), x, y)
  tab.pointer_down()
  tab.pointer_up()
}

pub fn tap_at(tab: BrowserTab, x: F64, y: F64) {
  tab.finger_down(css(canvas), x, y)
  tab.finger_up()
}

// What the panel says of the chalk while the wall is being read.
pub fn chalk_reading(tab: BrowserTab) -> Text {
  tab.texts(css(".side .along, .side .count")).join(", ")
}

pub fn press_times(tab: BrowserTab, key: Str, count: Int) {
  for _ in 0..count { tab.press(key) }
}

// Two fingers go from 40 pixels apart to `factor` times that. One of them slips as the other lifts.
pub fn pinch(tab: BrowserTab, factor: F64) {
  tab.finger_down(css(canvas), 100.0, 250.0, finger: 1)
  tab.finger_down(css(canvas), 140.0, 250.0, finger: 2)
  tab.finger_move(css(canvas), 100.0 + 40.0 * factor, 250.0, finger: 2)
  tab.finger_up(finger: 2)
  tab.finger_move(css(canvas), 100.0, 280.0, finger: 1)
  tab.finger_up(finger: 1)
}

// These two say where a place is drawn at 900 by 600. They don't call the camera's code, which is
// what they check. The map is 660 m across, with its middle at a level of 75 m.
pub fn pixel_on_map(place: Vector) -> Vector {
  Vector { x: place.x * 900.0 / 660.0, y: 300.0 + (place.y - 75.0) * 900.0 / 660.0 }
}

// In the tunnels, the explorer is in the middle, and a meter is 30.37 pixels.
pub fn pixel_in_tunnels(place: Vector, explorer: Vector) -> Vector {
  (place - explorer) * 30.37 + Vector { x: 450.0, y: 300.0 }
}
