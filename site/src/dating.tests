import test_tabs { BrowserTab, css, wait }
import ./helpers { beside, canvas, click_at, depth, open_page, pinch, press_times }
import ./rules/glacier { Glacier, glacier_count }

with test_tabs

test "the chalk counts layers up and down from the nearest ash" {
  tab = open_page(journal: beside(:mug))
  tab.click("Examine")
  expect tab.has_text(css(".side"), "The nearest ash fell in 1989, from Red Nan.")
  expect tab.texts(css(".count")) == ["The chalk is on the ash"]
  tab.click("Count one layer down")
  expect tab.texts(css(".count")) == ["1 layer below the ash"]
  for _ in 0..4 { tab.press("up") }
  expect tab.texts(css(".count")) == ["3 layers above the ash"]
  expect not tab.has_text(css(".counter"), "in the same layer as the enamel mug")
  tab.click("Count one layer up")
  expect tab.has_text(css(".counter"), "in the same layer as the enamel mug")
}

test "a count stops 30 layers from the ash, above it or below" {
  set_time_limit(120s)
  tab = open_page(journal: beside(:mug))
  tab.click("Examine")
  press_times(tab, "up", 40)
  expect tab.texts(css(".count")) == ["30 layers above the ash"]
  press_times(tab, "down", 70)
  expect tab.texts(css(".count")) == ["30 layers below the ash"]
}

test "keys don't walk the explorer away from a find that's being dated" {
  tab = open_page(journal: beside(:mug))
  before = depth(tab)
  tab.click("Examine")
  tab.key_down("left")
  wait(3s)
  tab.key_up("left")
  tab.click("Step back")
  expect depth(tab) == before and tab.is_visible("Examine")
}

// The teapot's view has 59.5 pixels to a meter, with the teapot at 250 across. At the chalk, 95
// across, the ash of 1876 lies from 230 to 245 down, 1873 from 283 to 305, and 1868 from 372
// to 395.
test "the ash, the find and the chalk are drawn in their own layers" {
  tab = open_page(journal: beside(:teapot))
  tab.set_reduced_motion(true)
  tab.click("Examine")
  wait(1s)
  (ash, ice) = (tab.color_at(css(canvas), 160.0, 238.0), tab.color_at(css(canvas), 160.0, 294.0))
  expect ash.r > ash.b and ice.b > ice.r + 50
  teapot = tab.color_at(css(canvas), 250.0, 368.0)
  expect (teapot.r, teapot.g, teapot.b) == (251, 241, 217)

  click_at(tab, 95.0, 294.0)
  wait(1s)
  expect tab.texts(css(".count")) == ["3 layers below the ash"]
  expect tab.color_at(css(canvas), 95.0, 294.0).r > 230
    and tab.color_at(css(canvas), 95.0, 383.0).r < 180
  click_at(tab, 95.0, 383.0)
  wait(1s)
  expect tab.texts(css(".count")) == ["8 layers below the ash"]
  expect tab.color_at(css(canvas), 95.0, 383.0).r > 230
}

// At zoom 1, the chalk on the ash is 238 pixels down, and the middle of 1873 is 56 lower.
fn count_for_tap_below_ash(tab: BrowserTab, pixels: F64) -> Text {
  wait(1s)
  click_at(tab, 95.0, 238.0 + pixels)
  counted = tab.texts(css(".count"))[0]
  for _ in 0..3 { tab.press("up") }
  counted
}

type Zoomer = fingers | wheel | keys

test "a pinch, the wheel or + zooms in on the chalk, and neither moves it nor types in the year" {
  set_time_limit(120s)
  tab = open_page(journal: beside(:teapot))
  tab.set_reduced_motion(true)
  tab.click("Examine")
  match each(Zoomer.fingers, Zoomer.wheel, Zoomer.keys) {
    :fingers => pinch(tab, 5.0)
    :wheel => for _ in 0..12 { tab.scroll_by(css(canvas), 0.0, -500.0) }
    :keys => for _ in 0..8 { tab.press("+") }
  }

  expect tab.texts(css(".count")) == ["The chalk is on the ash"]
  expect tab.value("The year it was lost") == ""
  expect count_for_tap_below_ash(tab, 4.0 * 56.0) == "3 layers below the ash"

  // The next look at a find starts afresh.
  tab.click("Step back")
  wait(1s)
  tab.click("Examine")
  expect count_for_tap_below_ash(tab, 56.0) == "3 layers below the ash"
}

test "in every glacier, the chalk can reach each find from its nearest ash" {
  for number in 1..=glacier_count {
    glacier = Glacier(number)
    for find in glacier.finds {
      band = ash.nearest(glacier.ash, find.origin.year)
      expect (band.year - find.origin.year).abs() <= most_chalk_marks
    }
  }
}
