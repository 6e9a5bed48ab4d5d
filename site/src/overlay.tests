// These find things in the picture by their colors, and compare where they are with the rules. They
// use the gramophone record, whose red label marks its very middle.
import test_tabs { BrowserTab, TestColor, css, wait }
import ./helpers { beside, canvas, click_at, open_page }
import ./paint/tools { whole }

with test_tabs

fn is_label(color: TestColor) -> Bool { color.r > 190 and color.g < 100 and color.b < 90 }
fn is_dot(color: TestColor) -> Bool { color.r > 225 and 185 < color.g < 225 and color.b < 150 }

// The middle of the pixels that pass a test, among those within `reach` of a place.
fn middle_of(
  tab: BrowserTab,
  near: Vector,
  reach: Vector,
  passes: fn(TestColor) -> Bool,
) -> Vector? {
  var total = Vector {}, count = 0.0
  for column in whole(near.x - reach.x)..=whole(near.x + reach.x) {
    for row in whole(near.y - reach.y)..=whole(near.y + reach.y) {
      if not passes(tab.color_at(css(canvas), F64(column), F64(row))) { continue }
      (total, count) = (total + xy(F64(column) + 0.5, F64(row) + 0.5), count + 1.0)
    }
  }

  if count == 0.0 { none } else { total / count }
}

// The record was lost in 1922, and the find that's being dated is always 250 pixels across.
test "a careful count to the dotted line, or to the find itself, gives the true year" {
  set_time_limit(120s)
  tab = open_page(journal: beside(:record))
  tab.set_reduced_motion(true)
  tab.click("Examine")
  wait(1s)
  expect tab.has_text(css(".side"), "The nearest ash fell in 1920")
  label = middle_of(tab, xy(250.0, 300.0), xy(0.0, 120.0), is_label) else panic("it's in view")
  dots = [-60.0, 60.0].map(aside => {
    middle_of(tab, label + xy(aside, 0.0), xy(3.0, 25.0), is_dot) else panic("there are dots")
  })

  for place in dots + [label] {
    tab.click("Count one layer down")
    click_at(tab, place.x, place.y)
    expect tab.texts(css(".count")) == ["2 layers above the ash"]
  }
}
