import test_tabs { BrowserTab, TestColor, css, wait }
import ./helpers { beside, canvas, depth, open_page, saved_text }

with test_tabs

test "a find can be examined, counted, dated and left with the keyboard alone" {
  tab = open_page(journal: beside(:teapot))
  tab.press("e")
  expect tab.is_focused("The year it was lost") and tab.value("The year it was lost") == ""
  for _ in 0..8 { tab.press("down") }
  expect tab.has_text(css(".counter"), "8 layers below the ash")
  expect tab.has_text(css(".counter"), "in the same layer as the teapot")
  for key in ["1", "8", "6", "8", "enter", "enter"] { tab.press(key) }
  expect tab.has_text(css(".facts"), "You dated it exactly.")
  tab.press("escape")
  expect tab.is_visible("Rewind again")
}

test "a letter in the year's field is only a letter, and leaving half way records nothing" {
  tab = open_page(journal: beside(:mug))
  tab.press("e")
  for key in ["1", "m", "w", "n"] { tab.press(key) }
  expect tab.value("The year it was lost") == "1mwn"
  expect tab.texts(css(".count")) == ["The chalk is on the ash"]
  tab.press("escape")
  tab.click("Examine")
  expect tab.value("The year it was lost") == ""
}

test "a shortcut's letter does nothing with Ctrl or Alt" {
  set_time_limit(120s)
  tab = open_page(journal: beside(:mug))
  before = (tab.screen(), saved_text(tab))
  for keys in ["ctrl+e", "ctrl+m", "alt+n", "ctrl+f"] {
    tab.press(keys)
    wait(1s)
    expect (tab.screen(), saved_text(tab)) == before
  }

  tab.press("f")
  wait(1s)
  expect saved_text(tab) != before.1
}

test "opening the help lets go of a held key" {
  tab = open_page()
  tab.key_down("right")
  tab.press("?")
  expect tab.is_visible("Reading the ice")
  wait(2s)
  tab.key_up("right")
  tab.click("Close")
  wait(2s)
  expect depth(tab) == 6
}

test "the help explains how to work out where a tin is, and lists the key for the wall" {
  tab = open_page()
  tab.press("?")
  method = "Things lost in one summer share a layer, and are carried equally far."
  expect tab.has_text(css(".help"), method) and tab.has_text(css(".shortcuts"), "Read the wall")
}

fn sample_picture(tab: BrowserTab) -> List<TestColor> {
  wait(2s)
  List.filled_by(30, i => tab.color_at(css(canvas), 300.0, 10.0 + 15.0 * F64(i)))
}

test "the keyboard zooms in and out as far as the wheel does" {
  set_time_limit(120s)
  (key, turn) = each(("+", -500.0), ("-", 500.0))
  tab = open_page(journal: beside(:teapot))
  tab.set_reduced_motion(true)
  for _ in 0..8 { tab.scroll_by(css(canvas), 0.0, turn) }
  by_wheel = sample_picture(tab)
  for _ in 0..8 { tab.scroll_by(css(canvas), 0.0, -turn) }
  expect sample_picture(tab) != by_wheel

  // The keys have to work wherever the focus is.
  if each(false, true) { tab.focus("Examine") }
  for _ in 0..8 { tab.press(key) }
  expect sample_picture(tab) == by_wheel
}
