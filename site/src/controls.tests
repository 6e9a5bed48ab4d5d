import json
import test_tabs { BoundingBox, BrowserTab, becomes_true, css, open_tab, wait }
import ./helpers {
  beside, canvas, click_at, finished, go_in, open_page, pinch, question, saved, saved_text, store,
  store_text, tap_at, visit_by_touch,
}
import ./rules/expeditions { Expedition }
import ./rules/journal { Entry, Save }

with test_tabs

// From here the tunnel runs down and to the right, and the mug comes into sight after a few steps.
const above_the_mug = Save { station: 34 }

test "letting go of one of two held keys doesn't carry the explorer past a find" {
  set_time_limit(120s)
  tab = open_page(journal: above_the_mug)
  tab.key_down("right")
  tab.key_down("down")
  expect becomes_true(5s, () => tab.is_visible("Examine"))
  tab.key_up("down")
  wait(4s)
  expect tab.is_visible("Examine")
}

type Interruption = find | escape | map | help

test "whatever stopped the explorer, it takes a new press of a key to set them off again" {
  set_time_limit(120s)
  interruption = each(Interruption.find, Interruption.escape, Interruption.map, Interruption.help)
  (first, second) = each(("right", "down"), ("down", "right"))
  tab = open_page(journal: if interruption == :find { above_the_mug } else { Save {} })
  tab.key_down("right")
  tab.key_down("down")
  wait(500ms)
  match interruption {
    :find => expect becomes_true(5s, () => tab.is_visible("Examine"))
    :escape => tab.press("escape")
    :map => for _ in 0..2 { tab.press("m") }
    :help => for key in ["?", "escape"] { tab.press(key) }
  }

  wait(1s)
  stopped_at = saved_text(tab)
  for key in [first, second] {
    tab.key_repeat(key)
    tab.key_up(key)
    wait(1s)
    expect saved_text(tab) == stopped_at
  }

  tab.key_down("right")
  wait(1s)
  expect saved_text(tab) != stopped_at
}

test "letting go of one of two held keys steers by the other" {
  tab = open_page(journal: above_the_mug)
  tab.key_down("right")
  tab.key_down("left")
  tab.key_up("left")
  expect becomes_true(5s, () => tab.is_visible("Examine"))
}

fn station(tab: BrowserTab) -> Int? { saved(tab).station }

test "Down and Left take the short branches to the spectacles and the camera, and stop there" {
  set_time_limit(120s)
  (number, fork, lookout, find) = each((39, 331, 757, "Spectacles"), (67, 123, 604, "Box camera"))
  tab = open_page(journal: Save { glacier: number, station: fork })
  tab.key_down("down")
  tab.key_down("left")
  wait(3s)
  expect station(tab) == lookout and tab.texts(css(".sighting h2")) == [find]
}

fn right_click_at(tab: BrowserTab, x: F64, y: F64) {
  tab.point_at(css(canvas), x, y)
  tab.right_click(css(canvas))
}

test "a right click doesn't walk the explorer away from a find" {
  tab = open_page(journal: beside(:mug))
  right_click_at(tab, 60.0, 150.0)
  wait(3s)
  expect tab.is_visible("Examine")
}

test "wherever a click on the picture does something, a right click does nothing" {
  set_time_limit(120s)
  tab = open_page(journal: beside(:mug))
  if each(none, some("Map"), some("Examine")) is some(button) { tab.click(button) }
  wait(3s)
  before = (tab.screen(), saved_text(tab))
  right_click_at(tab, 60.0, 150.0)
  wait(2s)
  expect (tab.screen(), saved_text(tab)) == before
  click_at(tab, 60.0, 150.0)
  wait(2s)
  expect (tab.screen(), saved_text(tab)) != before
}

test "a tap on a find doesn't press the button that rewinds it, and a second tap does" {
  set_time_limit(120s)
  found = Save { glacier: 62, station: 615, entries: [Entry { relic: :record }] }
  tab = visit_by_touch(json.encode(found), 712, 1138)
  go_in(tab)
  tap_at(tab, 540.0, 699.0)
  wait(1s)
  expect tab.is_visible("Just rewind") and saved_text(tab) == json.encode(found)
  tab.type("The year it was lost", "1924")
  tab.tap("Rewind to check")
  tab.tap("Skip to the surface")
  expect tab.has_text(css(".facts"), "Lost in 1924. You dated it exactly.")
}

test "a tap on a find doesn't press the button that closes it" {
  set_time_limit(120s)
  tab = visit_by_touch(none, 375, 667, address: "/?glacier=72")
  go_in(tab)
  tab.tap("Follow the water")
  expect becomes_true(30s, () => tab.is_visible("Examine"))
  wait(3s)
  expect tab.texts(css(".along")) == ["134 m along"]
  tap_at(tab, 320.0, 406.0)
  wait(1s)
  expect tab.is_visible("Just rewind")
}

test "a tap on the map walks there, and doesn't read the wall" {
  set_time_limit(120s)
  tab = visit_by_touch(json.encode(Save {}), 844, 390)
  go_in(tab)
  tab.tap("Map")
  wait(3s)
  tap_at(tab, 98.0, 100.0)
  wait(3s)
  expect tab.is_visible("Read the wall") and station(tab) is not none
}

// Each of these puts controls over the picture, by a key or by another tab's save. `from` has the
// keys that lead to the view before.
table Arrival  | from: Str  | by: Str {
  dating_panel | "escape"   | "e"
  wall_panel   | "escape"   | "r"
  notebook     | "escape r" | "n"
  after_map    | "escape m" | "escape"
  new_glacier  | "escape"   | "save"
  ending       | ""         | "save"
  tunnels      | ""         | "escape"
}

fn begin_before(tab: BrowserTab, arrival: Arrival) {
  store(tab, beside(:mug))
  tab.reload()
  for key in arrival.from.split(' ') {
    if key != "" { tab.press(key) }
  }

  wait(500ms)
}

fn bring(tab: BrowserTab, arrival: Arrival) {
  if arrival.by != "save" { return tab.press(arrival.by) }
  store(tab, Save { glacier: 5, entries: finished(Expedition.all) })
}

// The middle of each control that the arrival puts where there was only the picture.
fn newly_covered(tab: BrowserTab, arrival: Arrival, height: Int) -> List<Vector> {
  begin_before(tab, arrival)
  covered = tab.bounding_boxes(css(".panel, button"))
  bring(tab, arrival)
  controls = css(if arrival == :notebook { "dialog button" } else { "button, input" })
  tab.bounding_boxes(controls)
    .map(box => Vector { x: box.x + box.width / 2.0, y: box.y + box.height / 2.0 })
    .filter(at => at.y < F64(height))
    .filter(at => not covered.any(box => box.overlaps(BoundingBox {
      x: at.x,
      y: at.y,
      width: 1.0,
      height: 1.0,
    })))
}

// What's shown and saved after a press that began before the arrival.
fn after_press(
  tab: BrowserTab,
  arrival: Arrival,
  at: Vector,
  is_finger: Bool,
) -> (Text, Text?, Int) {
  begin_before(tab, arrival)
  if is_finger {
    tab.finger_down(css("main"), at.x, at.y)
  } else {
    tab.point_at(css("main"), at.x, at.y)
    tab.pointer_down()
  }

  bring(tab, arrival)
  if is_finger { tab.finger_up() } else { tab.pointer_up() }
  wait(500ms)
  (tab.screen(), saved_text(tab), tab.count(css("input:focus")))
}

test "whatever control appears under a finger, its tap does just what a mouse's click does" {
  set_time_limit(5m)
  arrival = Arrival.all[each(0..Arrival.all.size)]
  (width, height) = each((375, 667), (844, 390))
  tab = visit_by_touch(json.encode(Save {}), width, height)
  tab.set_reduced_motion(true)
  places = newly_covered(tab, arrival, height)
  expect not places.is_empty()
  for at in places {
    expect after_press(tab, arrival, at, true) == after_press(tab, arrival, at, false)
  }
}

test "a tap on the picture takes the focus from the year, as a click does, and a pinch doesn't" {
  set_time_limit(120s)
  tab = open_page(journal: beside(:mug), has_touch_screen: true)
  tab.tap("Examine")
  tab.tap("The year it was lost")
  pinch(tab, 2.0)
  expect tab.is_focused("The year it was lost")
  if each(true, false) { tap_at(tab, 60.0, 150.0) } else { click_at(tab, 60.0, 150.0) }
  expect not tab.is_focused("The year it was lost")
}

test "a finger that was down when another window changed the glacier doesn't spoil the next tap" {
  set_time_limit(120s)
  tab = visit_by_touch(json.encode(Save {}), 800, 600)
  go_in(tab)
  tab.finger_down(css(canvas), 400.0, 400.0)
  open_tab("/?glacier=5").close()
  expect tab.is_visible("Glacier 5 of 100")
  tab.finger_up()
  go_in(tab)
  expect tab.texts(css(".along")) == ["103 m along"]
  tap_at(tab, 600.0, 450.0)
  wait(3s)
  expect tab.texts(css(".along")) == ["111 m along"]
}

type Upset =
  | new_glacier
  | new_glacier_and_thumb
  | notebook
  | question
  | wall
  | hidden
  | turned
  | call
  | lost_lift

// Where a tap, then a drag, and then a tap after a pinch each take the explorer, once these fingers
// have been down through an upset.
fn walks_after(upset: Upset, fingers: Int) -> List<Int?> {
  tab = visit_by_touch(json.encode(Save { entries: [Entry { relic: :clog }] }), 600, 400)
  go_in(tab)
  tab.set_reduced_motion(true)
  for finger in 1..=fingers {
    tab.finger_down(css(canvas), 60.0 * F64(finger), 200.0, finger: finger)
  }

  match upset {
    :new_glacier | :new_glacier_and_thumb => store_text(tab, `{"glacier":5}`)
    :notebook | :question => tab.press("n")
    :wall => tab.press("r")
    :hidden => {
      tab.hide()
      tab.show()
    }
    :turned => tab.resize(400, 600)
    :call => if fingers > 0 { tab.cancel_touch() }
    :lost_lift => {}
  }

  if upset == :question { tab.press_in("Try another glacier", "enter") }

  // While this rests off the picture, the browser takes no later finger for a first one.
  if upset == :new_glacier_and_thumb { tab.finger_down(css("main"), 5.0, 5.0, finger: 9) }
  if upset != :call {
    for finger in 1..=fingers { tab.finger_up(finger: finger) }
  }

  // This stands in for a press whose end the browser never reports.
  if upset == :lost_lift and fingers > 0 { tab.fire_event(css(canvas), "pointerdown") }
  tab.resize(600, 400)
  for _ in 0..3 { tab.press("escape") }
  wait(1s)

  tap_at(tab, 400.0, 270.0)
  wait(2s)
  tapped = station(tab)
  tab.finger_down(css(canvas), 400.0, 250.0)
  tab.finger_move(css(canvas), 550.0, 300.0)
  wait(1s)
  tab.finger_up()
  wait(1s)
  dragged = station(tab)
  pinch(tab, 2.0)
  wait(1s)
  tap_at(tab, 100.0, 170.0)
  wait(2s)
  walks = [tapped, dragged, station(tab)]
  tab.close()
  walks
}

test "whatever happened while fingers were down, taps, drags and pinches then work as if none were" {
  set_time_limit(5m)
  upset = Upset.all[each(0..Upset.all.size)]
  untouched = walks_after(upset, 0)
  expect untouched[0] is not none and untouched[0] != untouched[1] and untouched[1] != untouched[2]
  for fingers in [1, 2] { expect walks_after(upset, fingers) == untouched }
}
