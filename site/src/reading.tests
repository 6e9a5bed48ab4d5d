import json
import test_tabs { BrowserTab, css, wait }
import ./helpers { canvas, chalk_reading, click_at, open_page, pinch, press_times }
import ./rules/glacier { Glacier }
import ./rules/journal { Save }
import ./rules/wall { Chalk }

with test_tabs

fn read_wall_at(station: Int) -> BrowserTab {
  tab = open_page(journal: Save { station })
  tab.set_reduced_motion(true)
  tab.press("r")
  wait(1s)
  tab
}

test "the chalk counts from whichever ash is nearest, and stops where it's out of reach" {
  set_time_limit(120s)
  tab = read_wall_at(881)
  expect chalk_reading(tab) == "259 m along, 4 layers below the ash of 2010"
  press_times(tab, "down", 6)
  expect chalk_reading(tab) == "259 m along, 10 layers below the ash of 2010"
  tab.press("down")
  expect chalk_reading(tab) == "259 m along, 10 layers above the ash of 1989"
  press_times(tab, "down", 4)
  expect chalk_reading(tab) == "259 m along, 6 layers above the ash of 1989"
  press_times(tab, "down", 10)
  expect chalk_reading(tab) == "259 m along, 1 layer above the ash of 1989"
}

test "each button and each arrow moves the chalk its own way, and leaves the explorer standing" {
  set_time_limit(120s)
  tab = open_page(journal: Save { station: 881 })
  tab.click("Read the wall")
  is_by_keys = each(false, true)
  for (button, key, expected) in [
    ("One meter on", "right", "260 m along, 4 layers"),
    ("One layer up", "up", "260 m along, 3 layers"),
    ("One meter back", "left", "259 m along, 3 layers"),
    ("One layer down", "down", "259 m along, 4 layers"),
  ] {
    if is_by_keys { tab.press(key) } else { tab.click(button) }
    expect chalk_reading(tab) == "{expected} below the ash of 2010"
  }

  wait(1s)
  tab.press("escape")
  expect tab.stored(:local, "journal") == json.encode(Save { station: 881 })
  expect tab.is_visible("Read the wall")
}

// Where a place on the wall is drawn from station 881, while the chalk is at `chalk`. A meter is
// 59.375 pixels, and the view slides 9/19 of the way to the chalk.
fn pixel_of(place: Chalk, chalk: Chalk) -> Vector {
  glacier = Glacier(1)
  explorer = Vector.at(glacier.tunnels.stations[881].at)
  middle = explorer.toward(Vector.at(chalk.place(glacier.ice)), 9.0 / 19.0)
  (Vector.at(place.place(glacier.ice)) - middle) * 59.375 + Vector { x: 250.0, y: 300.0 }
}

test "a tap takes the chalk to that layer and the nearest meter, and it's drawn there" {
  set_time_limit(120s)
  tab = read_wall_at(881)
  (start, wanted) = (Chalk { meters: 259, year: 2006 }, Chalk { meters: 262, year: 1999 })
  pixel = pixel_of(wanted, start).toward(pixel_of(Chalk { ..wanted, meters: 261 }, start), 0.4)
  click_at(tab, pixel.x, pixel.y)
  expect chalk_reading(tab) == "262 m along, 10 layers above the ash of 1989"
  wait(1s)
  drawn = pixel_of(wanted, wanted)
  tip = tab.color_at(css(canvas), drawn.x, drawn.y)
  expect (tip.r, tip.g, tip.b) == (255, 213, 126)

  // This corner is out of reach.
  click_at(tab, 480.0, 590.0)
  expect chalk_reading(tab) == "262 m along, 10 layers above the ash of 1989"
}

test "a wall that's opened in the middle of a step is read from where that step ends" {
  set_time_limit(120s)
  tab = open_page(journal: Save { station: 875 })
  tab.key_down("right")
  wait(500ms)
  passed = tab.texts(css(".along"))
  tab.press("r")
  chalked = tab.texts(css(".along"))
  wait(2s)
  tab.press("escape")
  expect chalked != passed and tab.texts(css(".along")) == chalked
}

// Zoomed right in on a phone, a meter is 185 pixels, so three take the chalk well past the edge.
test "the chalk stays in view, and above the panel, while the camera is still catching up" {
  set_time_limit(120s)
  tab = read_wall_at(816)
  tab.resize(390, 800)
  pinch(tab, 5.0)
  wait(1s)
  expect chalk_reading(tab) == "514 m along, 7 layers below the ash of 1759"
  tab.set_reduced_motion(false)
  tab.set_frame_rate(60)
  wait(500ms)
  press_times(tab, "right", 3)
  wait(20ms)

  // It's held at 359 pixels across, and the next frame brings it in to 352.
  above_panel = List.filled_by(108, i => tab.color_at(css(canvas), 355.0, 4.0 * F64(i)))
  expect above_panel.any(color => (color.r, color.g, color.b) == (255, 213, 126))
}
