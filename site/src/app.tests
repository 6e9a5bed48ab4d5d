import test_tabs { css, open_tab }

with test_tabs

test "the glacier is blue ice, on dark rock" {
  tab = open_tab("/")
  ice = tab.color_at(css("#glacier"), 640.0, 430.0)
  rock = tab.color_at(css("#glacier"), 640.0, 750.0)
  expect ice.b > 150 and ice.b > ice.r + 60
  expect rock.b < 60
}
