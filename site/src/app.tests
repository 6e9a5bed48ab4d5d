import test_tabs { BrowserTab, css, open_blank_tab, wait }

with test_tabs

const canvas = "#glacier"

// Frames are slow to paint without a GPU, so these tests ask for few of them.
fn open_page() -> BrowserTab {
  tab = open_blank_tab()
  tab.resize(900, 600)
  tab.set_frame_rate(2)
  tab.visit("/")
  wait(1s)
  tab
}

fn depth(tab: BrowserTab) -> Int {
  (meters, _) = tab.texts(css(".depth"))[0].cut(' ')
  meters.to_int() else panic("the depth is a number")
}

test "the lamp lights the ice that it's pointed at, and the rest is deep blue" {
  tab = open_page()
  dark = tab.color_at(css(canvas), 260.0, 520.0)
  tab.point_at(css(canvas), 260.0, 520.0)
  wait(1s)
  expect tab.color_at(css(canvas), 260.0, 520.0).g > dark.g + 30
  expect dark.b > dark.r + 50
}

test "a held key walks the explorer down into older ice, until it's let go" {
  tab = open_page()
  expect tab.is_visible("Ice from after 2010")
  tab.key_down("right")
  wait(3s)
  tab.key_up("right")
  wait(1s)
  expect tab.is_visible("Ice from between 1989 and 2010")
  stopped_at = depth(tab)
  wait(2s)
  expect depth(tab) == stopped_at
}

test "a click walks to the nearest tunnel" {
  tab = open_page()
  tab.point_at(css(canvas), 180.0, 110.0)
  tab.pointer_down()
  tab.pointer_up()
  wait(3s)
  expect depth(tab) == 0
}

test "a drag that's interrupted stops the explorer" {
  tab = open_page()
  tab.finger_down(css(canvas), 600.0, 400.0)
  tab.finger_move(css(canvas), 800.0, 500.0)
  wait(1s)
  tab.cancel_touch()
  wait(1s)
  stopped_at = depth(tab)
  wait(3s)
  expect 6 < stopped_at == depth(tab)
}
