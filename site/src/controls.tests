import test_tabs { becomes_true, wait }
import ./helpers { open_page }
import ./rules/journal { Save }

with test_tabs

// From here the tunnel runs down and to the right, and the mug comes into sight after a few steps.
const above_the_mug = Save { station: 34 }

test "letting go of one of two held keys doesn't carry the explorer past a find" {
  set_time_limit(120s)
  tab = open_page(journal: above_the_mug)
  tab.key_down("right")
  tab.key_down("down")
  expect becomes_true(5s, () => tab.is_visible("Examine"))
  tab.key_up("down")
  wait(4s)
  expect tab.is_visible("Examine")
}
