import test_tabs { css, open_tab }

with test_tabs

test "the lamp lights the ice in front of the explorer, and the rest is deep blue" {
  tab = open_tab("/")
  lit = tab.color_at(css("#glacier"), 760.0, 560.0)
  dark = tab.color_at(css("#glacier"), 60.0, 760.0)
  expect lit.g > dark.g + 50
  expect dark.b > dark.r + 50
}
