import test_tabs { css, wait }
import ./helpers { beside, click_at, depth, open_page }

with test_tabs

test "the chalk counts layers up and down from the nearest ash" {
  tab = open_page(journal: beside(:mug))
  tab.click("Examine")
  expect tab.has_text(css(".side"), "The nearest ash fell in 1989, from Red Nan.")
  expect tab.texts(css(".count")) == ["The chalk is on the ash"]
  tab.click("Count one layer down")
  expect tab.texts(css(".count")) == ["1 layer below the ash"]
  for _ in 0..4 { tab.press("up") }
  expect tab.texts(css(".count")) == ["3 layers above the ash"]
  expect not tab.has_text(css(".counter"), "in the same layer as the enamel mug")
  tab.click("Count one layer up")
  expect tab.has_text(css(".counter"), "in the same layer as the enamel mug")
}

test "keys don't walk the explorer away from a find that's being dated" {
  tab = open_page(journal: beside(:mug))
  before = depth(tab)
  tab.click("Examine")
  tab.key_down("left")
  wait(3s)
  tab.key_up("left")
  tab.click("Step back")
  expect depth(tab) == before and tab.is_visible("Examine")
}
