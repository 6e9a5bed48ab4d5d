import json
import test_tabs { BrowserTab, css, open_tab, wait }
import ./helpers {
  beside, canvas, click_at, go_in, open_page, pinch, question, saved, saved_text, store_text,
  tap_at, visit_by_touch,
}
import ./rules/journal { Entry, Save }

with test_tabs

fn right_click_at(tab: BrowserTab, x: F64, y: F64) {
  tab.point_at(css(canvas), x, y)
  tab.right_click(css(canvas))
}

test "a right click doesn't walk the explorer away from a find" {
  tab = open_page(journal: beside(:mug))
  right_click_at(tab, 60.0, 150.0)
  wait(3s)
  expect tab.is_visible("Examine")
}

test "wherever a click on the picture does something, a right click does nothing" {
  set_time_limit(120s)
  tab = open_page(journal: beside(:mug))
  if each(none, some("Map"), some("Examine")) is some(button) { tab.click(button) }
  wait(3s)
  before = (tab.screen(), saved_text(tab))
  right_click_at(tab, 60.0, 150.0)
  wait(2s)
  expect (tab.screen(), saved_text(tab)) == before
  click_at(tab, 60.0, 150.0)
  wait(2s)
  expect (tab.screen(), saved_text(tab)) != before
}

test "a finger that was down when another window changed the glacier doesn't spoil the next tap" {
  set_time_limit(120s)
  tab = visit_by_touch(json.encode(Save {}), 800, 600)
  go_in(tab)
  tab.finger_down(css(canvas), 400.0, 400.0)
  open_tab("/?glacier=5").close()
  expect tab.is_visible("Glacier 5 of 100")
  tab.finger_up()
  go_in(tab)
  expect tab.texts(css(".along")) == ["103 m along"]
  tap_at(tab, 600.0, 450.0)
  wait(3s)
  expect tab.texts(css(".along")) == ["111 m along"]
}

type Upset =
  | new_glacier
  | new_glacier_and_thumb
  | notebook
  | question
  | wall
  | hidden
  | turned
  | call
  | lost_lift

// Where a tap, then a drag, and then a tap after a pinch each take the explorer, once these fingers
// have been down through an upset.
fn walks_after(upset: Upset, fingers: Int) -> List<Int?> {
  tab = visit_by_touch(json.encode(Save { entries: [Entry { relic: :clog }] }), 600, 400)
  go_in(tab)
  tab.set_reduced_motion(true)
  for finger in 1..=fingers {
    tab.finger_down(css(canvas), 60.0 * F64(finger), 200.0, finger: finger)
  }

  match upset {
    :new_glacier | :new_glacier_and_thumb => store_text(tab, `{"glacier":5}`)
    :notebook | :question => tab.press("n")
    :wall => tab.press("r")
    :hidden => {
      tab.hide()
      tab.show()
    }
    :turned => tab.resize(400, 600)
    :call => if fingers > 0 { tab.cancel_touch() }
    :lost_lift => {}
  }

  if upset == :question { tab.press_in("Try another glacier", "enter") }

  // While this rests off the picture, the browser takes no later finger for a first one.
  if upset == :new_glacier_and_thumb { tab.finger_down(css("main"), 5.0, 5.0, finger: 9) }
  if upset != :call {
    for finger in 1..=fingers { tab.finger_up(finger: finger) }
  }

  // This stands in for a press whose end the browser never reports.
  if upset == :lost_lift and fingers > 0 { tab.fire_event(css(canvas), "pointerdown") }
  tab.resize(600, 400)
  for _ in 0..3 { tab.press("escape") }
  wait(1s)

  tap_at(tab, 400.0, 270.0)
  wait(2s)
  tapped = saved(tab).station
  tab.finger_down(css(canvas), 400.0, 250.0)
  tab.finger_move(css(canvas), 550.0, 300.0)
  wait(1s)
  tab.finger_up()
  wait(1s)
  dragged = saved(tab).station
  pinch(tab, 2.0)
  wait(1s)
  tap_at(tab, 100.0, 170.0)
  wait(2s)
  walks = [tapped, dragged, saved(tab).station]
  tab.close()
  walks
}

test "whatever happened while fingers were down, taps, drags and pinches then work as if none were" {
  set_time_limit(5m)
  upset = Upset.all[each(0..Upset.all.size)]
  untouched = walks_after(upset, 0)
  expect untouched[0] is not none and untouched[0] != untouched[1] and untouched[1] != untouched[2]
  for fingers in [1, 2] { expect walks_after(upset, fingers) == untouched }
}
