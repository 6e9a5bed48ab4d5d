import test_tabs { BrowserTab, becomes_true, css, wait }
import ./helpers { beside, canvas, click_at, open_page, pixel_on_map, press_times }
import ./rules/expeditions { Relic }
import ./rules/glacier { Glacier }
import ./rules/journal { Entry, Save }
import ./rules/point { meter, to_meters }

with test_tabs

const mug_traced = Save {
  entries: [Entry { relic: :mug, is_traced: true, guess: 1993 }],
  station: 70,
}

test "the map marks the cassette's place in its expedition's color, and a click walks there" {
  set_time_limit(120s)
  tab = open_page(journal: mug_traced)
  expect tab.count(css(".chart .clue")) == 3
  tab.click("Open the map")
  wait(4s)
  Vector { x, y } = pixel_on_map(Vector { x: 307.5, y: 52.5 })
  mark = tab.color_at(css(canvas), x, y)
  expect mark.r > 230 and 130 < mark.g < 180 and mark.b < 130

  click_at(tab, x, y)
  expect becomes_true(60s, () => tab.is_visible("Examine"))
  expect tab.count(css(".chart .clue")) < 3
}

test "the map shows no hint before anything is traced" {
  set_time_limit(120s)
  tab = open_page(journal: beside(:mug))
  expect tab.count(css(".chart .clue")) == 0
  tab.click("Map")
  wait(4s)
  Vector { x, y } = pixel_on_map(Vector { x: 307.5, y: 52.5 })
  expect tab.color_at(css(canvas), x, y).r < 200
  tab.click("Map")
  expect tab.is_visible("Examine")
}

test "the map has every hint, even if the rewind was left before they appeared in it" {
  set_time_limit(120s)
  tab = open_page(journal: beside(:chapel_key))
  tab.click("Examine")
  tab.type("The year it was lost", "1741")
  tab.press("enter")
  tab.click("Skip to the surface")
  expect tab.texts(css(".calendar")) == ["1741"]
  tab.click("Step back")
  expect tab.count(css(".chart .clue")) == 3
  tab.click("Map")
  wait(4s)
  for relic in [Relic.clog, :lantern, :handbell] {
    Vector { x, y } = pixel_on_map(Vector.at(Glacier(1).find(relic).at))
    mark = tab.color_at(css(canvas), x, y)
    expect mark.r > 190 and mark.g < 190 and mark.b > 240
  }
}

// A long tick stands 12 pixels above the snow, and a short one 5.
test "the map's ruler has a long tick at every 50 m, and a short one at every 10" {
  set_time_limit(120s)
  tab = open_page()
  tab.set_reduced_motion(true)
  tab.click("Map")
  wait(1s)
  ice = Glacier(1).ice
  for (along, heights) in [(100, 2), (350, 2), (355, 0), (360, 1), (600, 2)] {
    surface = to_meters(ice.column(along * meter).surface())
    Vector { x, y } = pixel_on_map(Vector { x: F64(along), y: surface })
    expect [4.0, 10.0].count(up => tab.color_at(css(canvas), x, y - up).g > 220) == heights
  }
}

test "on a phone, the keys or a drag pan the map to its far end, and a click there walks to it" {
  set_time_limit(120s)
  tab = open_page(journal: Save { entries: Relic.all.map(relic => Entry { relic }) })
  tab.resize(390, 800)
  tab.set_reduced_motion(true)
  tab.click("Map")
  wait(1s)
  if each(true, false) {
    press_times(tab, "right", 20)
  } else {
    for _ in 0..2 {
      tab.point_at(css(canvas), 300.0, 450.0)
      tab.pointer_down()
      tab.point_at(css(canvas), 20.0, 450.0)
      tab.pointer_up()
    }
  }

  wait(1s)
  click_at(tab, 195.0, 450.0)
  expect tab.is_visible("Read the wall")
  wait(45s)
  expect tab.texts(css(".depth, .along")) == ["33 m down", "507 m along"]
}

test "following the water leads to a find" {
  set_time_limit(120s)
  tab = open_page()
  tab.click("Follow the water")
  expect becomes_true(20s, () => tab.is_visible("Enamel mug"))
}

test "the chart shows where the explorer stands, and the find beside them" {
  tab = open_page(journal: beside(:teapot))
  expect whole_meters(tab, ".you") == [307, 91] and whole_meters(tab, ".find") == [307, 96]
}

fn whole_meters(tab: BrowserTab, mark: Str) -> List<Int?> {
  ["cx", "cy"].map(name => tab.attribute(css(mark), name)?.to_float()?.round().to_int())
}

// The chart's lines are the ones that the canvas paints, in meters. The chapel key is 36 m from the
// cliff here, which is the nearest of any find in this glacier.
test "a hint runs along its thing's layer, and past the thing on both sides" {
  set_time_limit(120s)
  sought = each(Relic.mug, Relic.chapel_key)
  others = sought.expedition.relics().filter(relic => relic != sought)
  entries = others.map(relic => Entry { relic, is_traced: true })
  tab = open_page(journal: Save { glacier: 7, entries })
  line = points_of(tab.attribute(css(".chart .clue"), "d") else "").map(place => place.point())

  glacier = Glacier(7)
  find = glacier.find(sought)
  (from, to) = (line[0].x, line[line.size - 1].x)
  expect from < find.at.x < to and to - from <= 81 * meter
  expect line.all(point => glacier.ice.year_at(point) == find.origin.year)
}

fn points_of(line: Str) -> List<Vector> {
  line[1..].split('L').list().map(pair => {
    [some(x), some(y)] = pair.split(' ').list().map(it => it.to_float()) else panic("it's a point")
    Vector { x, y }
  })
}
