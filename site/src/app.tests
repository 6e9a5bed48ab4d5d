import test_tabs { becomes_true, css, wait }
import ./helpers {
  beside, canvas, click_at, depth, open_page, press_times, reload, store_text, visit_with,
}
import ./rules/journal { Save }

with test_tabs

test "README.md's first find goes just as it says" {
  set_time_limit(120s)
  tab = visit_with(none)
  tab.click("Light the lamp")
  tab.click("Follow the water")
  expect becomes_true(20s, () => tab.is_visible("Enamel mug"))
  tab.click("Examine")
  press_times(tab, "up", 4)
  expect tab.texts(css(".count")) == ["4 layers above the ash"]
  for key in ["1", "9", "9", "3"] { tab.press(key) }
  tab.click("Rewind to check")
  expect becomes_true(20s, () => tab.count(css(".facts")) == 1)
  expect tab.texts(css(".facts"))
    == ["Lost in 1993. You dated it exactly. The ice has carried it 37 m, and buried it 21 m deep."]
}

test "the lamp lights the ice that it's pointed at, and the rest is deep blue" {
  tab = open_page()
  dark = tab.color_at(css(canvas), 260.0, 520.0)
  tab.point_at(css(canvas), 260.0, 520.0)
  wait(1s)
  expect tab.color_at(css(canvas), 260.0, 520.0).g > dark.g + 30
  expect dark.b > dark.r + 50
}

test "a held key walks the explorer down into older ice, until it's let go" {
  tab = open_page()
  expect tab.is_visible("Ice from after 2010")
  tab.key_down("right")
  wait(3s)
  tab.key_up("right")
  wait(1s)
  expect tab.is_visible("Ice from between 1989 and 2010")
  stopped_at = depth(tab)
  wait(2s)
  expect depth(tab) == stopped_at
}

test "the meters along are shown beside the depth, rounded down" {
  tab = open_page(journal: Save { station: 881 })
  expect tab.texts(css(".along")) == ["259 m along"]

  // This station is 257.875 m along.
  expect open_page(journal: Save { station: 880 }).texts(css(".along")) == ["257 m along"]
}

test "a click walks to the nearest tunnel" {
  tab = open_page()
  click_at(tab, 180.0, 110.0)
  wait(3s)
  expect depth(tab) == 0
}

test "a drag that's interrupted stops the explorer" {
  tab = open_page()
  tab.finger_down(css(canvas), 600.0, 400.0)
  tab.finger_move(css(canvas), 800.0, 500.0)
  wait(1s)
  tab.cancel_touch()
  wait(1s)
  stopped_at = depth(tab)
  wait(3s)
  expect 6 < stopped_at == depth(tab)
}

test "the explorer stops at the first find, and is still there after a reload" {
  set_time_limit(120s)
  tab = open_page()
  expect not tab.is_visible("Enamel mug")
  tab.key_down("right")
  wait(8s)
  tab.key_repeat("right")
  wait(2s)
  expect tab.is_visible("Enamel mug")
  tab.key_up("right")
  found_at = depth(tab)
  reload(tab)
  expect tab.is_visible("Enamel mug") and depth(tab) == found_at
}

test "a saved place that isn't in the tunnels gives way to the entrance" {
  set_time_limit(120s)
  tab = open_page()
  store_text(tab, `{"glacier":1,"entries":[],"station":99999,"walked":[-4,99999]}`)
  reload(tab)
  expect tab.is_visible("Ice from after 2010")
}

test "finds are still made when nothing can be saved" {
  set_time_limit(120s)
  tab = open_page()
  tab.set_storage_full(true)
  tab.key_down("right")
  wait(8s)
  expect tab.is_visible("Enamel mug")
  tab.key_up("right")
  tab.key_down("right")
  wait(5s)
  expect not tab.is_visible("Enamel mug")
}

test "nothing overlaps or spills on a phone" {
  set_time_limit(120s)
  tab = open_page(journal: beside(:handbell))
  tab.resize(340, 640)
  expect not tab.bounding_box(css(".toolbar")).overlaps(tab.bounding_box(css(".whereabouts")))
  tab.click("Examine")
  expect not tab.overflows_horizontally(css(".side"))
  tab.click("Just rewind")
  tab.click("Skip to the surface")
  expect not tab.overflows_horizontally(css(".side"))
  tab.click("Step back")
  tab.click("Notebook")
  tab.click("Ledger")
  expect not tab.overflows_horizontally(css(".notebook"))
}

test "the sound stays off after a reload" {
  set_time_limit(120s)
  tab = open_page()
  tab.click("Turn the sound off")
  reload(tab)
  expect tab.is_visible("Turn the sound on")
}

test "a finger that goes on dragging doesn't carry the explorer past a find" {
  tab = open_page(journal: Save { station: 34 })
  tab.finger_down(css(canvas), 600.0, 330.0)
  for i in 0..4 {
    tab.finger_move(css(canvas), 700.0 + 10.0 * F64(i), 350.0)
    wait(1s)
  }

  expect tab.is_visible("Examine")
}

test "there's no ice beyond the cliff" {
  tab = open_page(journal: Save { station: 440 })
  expect tab.color_at(css(canvas), 400.0, 120.0).b > 110
  for x in 0..8 {
    expect tab.color_at(css(canvas), 600.0 + 30.0 * F64(x), 120.0).b < 110
  }
}

test "no run of random steps breaks the page" {
  set_time_limit(120s)
  open_page(journal: beside(:mug)).run_random_steps(40)
}

// The ash of 1876 is 2.25 m below the explorer here, which is 68 pixels.
test "a band of ash that's near the lamp has its label written on it" {
  tab = open_page(journal: beside(:teapot))
  row = List.filled_by(24, i => tab.color_at(css(canvas), 225.0 + F64(i), 368.0))
  expect row.any(color => color.r > 180 and color.g > 170)
}
