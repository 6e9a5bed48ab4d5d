import json
import test_tabs { BoundingBox, BrowserTab, becomes_true, css, wait }
import ./helpers {
  beside, click_at, finished, go_in, open_page, pinch, saved, saved_text, store, tap_at,
  visit_by_touch,
}
import ./rules/expeditions { Expedition }
import ./rules/journal { Entry, Save }
import ./rules/vector { Vector }

with test_tabs

test "a tap on a find doesn't press the button that rewinds it, and a second tap does" {
  set_time_limit(120s)
  found = Save { glacier: 62, station: 615, entries: [Entry { relic: :record }] }
  tab = visit_by_touch(json.encode(found), 712, 1138)
  go_in(tab)
  tap_at(tab, 540.0, 699.0)
  wait(1s)
  expect tab.is_visible("Just rewind") and saved_text(tab) == json.encode(found)
  tab.type("The year it was lost", "1924")
  tab.tap("Rewind to check")
  tab.tap("Skip to the surface")
  expect tab.has_text(css(".facts"), "Lost in 1924. You dated it exactly.")
}

test "a tap on a find doesn't press the button that closes it" {
  set_time_limit(120s)
  tab = visit_by_touch(none, 375, 667, address: "/?glacier=72")
  go_in(tab)
  tab.tap("Follow the water")
  expect becomes_true(30s, () => tab.is_visible("Examine"))
  wait(3s)
  expect tab.texts(css(".along")) == ["134 m along"]
  tap_at(tab, 320.0, 406.0)
  wait(1s)
  expect tab.is_visible("Just rewind")
}

test "a tap on the map walks there, and doesn't read the wall" {
  set_time_limit(120s)
  tab = visit_by_touch(json.encode(Save {}), 844, 390)
  go_in(tab)
  tab.tap("Map")
  wait(3s)
  tap_at(tab, 98.0, 100.0)
  wait(3s)
  expect tab.is_visible("Read the wall") and saved(tab).station is not none
}

// Each of these puts controls over the picture, by a key or by another tab's save. `from` has the
// keys that lead to the view before.
table Arrival  | from: Str  | by: Str {
  dating_panel | "escape"   | "e"
  wall_panel   | "escape"   | "r"
  notebook     | "escape r" | "n"
  after_map    | "escape m" | "escape"
  new_glacier  | "escape"   | "save"
  ending       | ""         | "save"
  tunnels      | ""         | "escape"
}

fn begin_before(tab: BrowserTab, arrival: Arrival) {
  store(tab, beside(:mug))
  tab.reload()
  for key in arrival.from.split(' ') {
    if key != "" { tab.press(key) }
  }

  wait(500ms)
}

fn bring(tab: BrowserTab, arrival: Arrival) {
  if arrival.by != "save" { return tab.press(arrival.by) }
  store(tab, Save { glacier: 5, entries: finished(Expedition.all) })
}

// The middle of each control that the arrival puts where there was only the picture.
fn newly_covered(tab: BrowserTab, arrival: Arrival, height: Int) -> List<Vector> {
  begin_before(tab, arrival)
  covered = tab.bounding_boxes(css(".panel, button"))
  bring(tab, arrival)
  controls = css(if arrival == :notebook { "dialog button" } else { "button, input" })
  tab.bounding_boxes(controls)
    .map(box => Vector { x: box.x + box.width / 2.0, y: box.y + box.height / 2.0 })
    .filter(at => at.y < F64(height))
    .filter(at => not covered.any(box => box.overlaps(BoundingBox {
      x: at.x,
      y: at.y,
      width: 1.0,
      height: 1.0,
    })))
}

// What's shown and saved after a press that began before the arrival.
fn after_press(
  tab: BrowserTab,
  arrival: Arrival,
  at: Vector,
  is_finger: Bool,
) -> (Text, Text?, Int) {
  begin_before(tab, arrival)
  if is_finger {
    tab.finger_down(css("main"), at.x, at.y)
  } else {
    tab.point_at(css("main"), at.x, at.y)
    tab.pointer_down()
  }

  bring(tab, arrival)
  if is_finger { tab.finger_up() } else { tab.pointer_up() }
  wait(500ms)
  (tab.screen(), saved_text(tab), tab.count(css("input:focus")))
}

test "whatever control appears under a finger, its tap does just what a mouse's click does" {
  set_time_limit(5m)
  arrival = Arrival.all[each(0..Arrival.all.size)]
  (width, height) = each((375, 667), (844, 390))
  tab = visit_by_touch(json.encode(Save {}), width, height)
  tab.set_reduced_motion(true)
  places = newly_covered(tab, arrival, height)
  expect not places.is_empty()
  for at in places {
    expect after_press(tab, arrival, at, true) == after_press(tab, arrival, at, false)
  }
}

test "a tap on the picture takes the focus from the year, as a click does, and a pinch doesn't" {
  set_time_limit(120s)
  tab = open_page(journal: beside(:mug), has_touch_screen: true)
  tab.tap("Examine")
  tab.tap("The year it was lost")
  pinch(tab, 2.0)
  expect tab.is_focused("The year it was lost")
  if each(true, false) { tap_at(tab, 60.0, 150.0) } else { click_at(tab, 60.0, 150.0) }
  expect not tab.is_focused("The year it was lost")
}
