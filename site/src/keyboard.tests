import test_tabs { becomes_true, css, wait }
import ./helpers { open_page, saved, saved_text }
import ./rules/journal { Save }

with test_tabs

// From here the tunnel runs down and to the right, and the mug comes into sight after a few steps.
const above_the_mug = Save { station: 34 }

test "letting go of one of two held keys doesn't carry the explorer past a find" {
  set_time_limit(120s)
  tab = open_page(journal: above_the_mug)
  tab.key_down("right")
  tab.key_down("down")
  expect becomes_true(5s, () => tab.is_visible("Examine"))
  tab.key_up("down")
  wait(4s)
  expect tab.is_visible("Examine")
}

type Interruption = find | escape | map | help

test "whatever stopped the explorer, it takes a new press of a key to set them off again" {
  set_time_limit(120s)
  interruption = each(Interruption.find, Interruption.escape, Interruption.map, Interruption.help)
  (first, second) = each(("right", "down"), ("down", "right"))
  tab = open_page(journal: if interruption == :find { above_the_mug } else { Save {} })
  tab.key_down("right")
  tab.key_down("down")
  wait(500ms)
  match interruption {
    :find => expect becomes_true(5s, () => tab.is_visible("Examine"))
    :escape => tab.press("escape")
    :map => for _ in 0..2 { tab.press("m") }
    :help => for key in ["?", "escape"] { tab.press(key) }
  }

  wait(1s)
  stopped_at = saved_text(tab)
  for key in [first, second] {
    tab.key_repeat(key)
    tab.key_up(key)
    wait(1s)
    expect saved_text(tab) == stopped_at
  }

  tab.key_down("right")
  wait(1s)
  expect saved_text(tab) != stopped_at
}

test "letting go of one of two held keys steers by the other" {
  tab = open_page(journal: above_the_mug)
  tab.key_down("right")
  tab.key_down("left")
  tab.key_up("left")
  expect becomes_true(5s, () => tab.is_visible("Examine"))
}

test "Down and Left take the short branches to the spectacles and the camera, and stop there" {
  set_time_limit(120s)
  (number, fork, lookout, find) = each((39, 331, 757, "Spectacles"), (67, 123, 604, "Box camera"))
  tab = open_page(journal: Save { glacier: number, station: fork })
  tab.key_down("down")
  tab.key_down("left")
  wait(3s)
  expect saved(tab).station == lookout and tab.texts(css(".sighting h2")) == [find]
}
