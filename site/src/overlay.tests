// These find things in the picture by their colors, and compare where they are with the rules. They
// use the gramophone record, whose red label marks its very middle.
import json
import test_tabs { BrowserTab, TestColor, css, wait }
import ./helpers {
  beside, canvas, click_at, kestrel_sought, open_page, pixel_in_tunnels, pixel_on_map, reload,
  saved, saved_text, store,
}
import ./paint/tools { whole }
import ./rules/expeditions { Expedition }
import ./rules/flow { Origin, Parcel }
import ./rules/glacier { Glacier, GlacierNumber }
import ./rules/journal { Entry, Save }
import ./rules/tins

with test_tabs

fn is_label(color: TestColor) -> Bool { color.r > 190 and color.g < 100 and color.b < 90 }
fn is_dot(color: TestColor) -> Bool { color.r > 225 and 185 < color.g < 225 and color.b < 150 }

// The middle of the pixels that pass a test, among those within `reach` of a place.
fn middle_of(
  tab: BrowserTab,
  near: Vector,
  reach: Vector,
  passes: fn(TestColor) -> Bool,
) -> Vector? {
  var total = Vector {}, count = 0.0
  for column in whole(near.x - reach.x)..=whole(near.x + reach.x) {
    for row in whole(near.y - reach.y)..=whole(near.y + reach.y) {
      // A pixel is read at its center, since its very edge may round to the one before.
      pixel = xy(F64(column) + 0.5, F64(row) + 0.5)
      if not passes(tab.color_at(css(canvas), pixel.x, pixel.y)) { continue }
      (total, count) = (total + pixel, count + 1.0)
    }
  }

  if count == 0.0 { none } else { total / count }
}

fn examine(relic: Relic) -> BrowserTab {
  tab = open_page(journal: beside(relic))
  tab.set_reduced_motion(true)
  tab.click("Examine")
  wait(1s)
  tab
}

// The record was lost in 1922, and the find that's being dated is always 250 pixels across.
test "a careful count to the dotted line, or to the find itself, gives the true year" {
  set_time_limit(120s)
  tab = examine(:record)
  expect tab.has_text(css(".side"), "The nearest ash fell in 1920")
  label = middle_of(tab, xy(250.0, 300.0), xy(0.0, 120.0), is_label) else panic("it's in view")
  dots = [-60.0, 60.0].map(aside => {
    middle_of(tab, label + xy(aside, 0.0), xy(3.0, 25.0), is_dot) else panic("there are dots")
  })

  for place in dots + [label] {
    tab.click("Count one layer down")
    click_at(tab, place.x, place.y)
    expect tab.texts(css(".count")) == ["2 layers above the ash"]
  }
}

// The teapot is eight layers below its ash, which ends about 245 pixels down.
test "one dark line is drawn between each layer and the next, from the ash to the find" {
  set_time_limit(120s)
  tab = examine(:teapot)
  (x, top) = (140.0, 250)
  greens = List.filled_by(155, i => tab.color_at(css(canvas), x, F64(top + i) + 0.5).g)
  var counts = List<Text>()
  for i in 2..greens.size - 2 {
    is_darkest = greens[i] < greens[i - 1] and greens[i] <= greens[i + 1]
    if not is_darkest or greens[i] > min(greens[i - 2], greens[i + 2]) - 8 { continue }
    sides = [-3, 3].map(step => {
      click_at(tab, x, F64(top + i + step))
      copy tab.texts(css(".count"))[0].cut(' ').0
    })

    counts.push(sides.join("/"))
  }

  expect counts == ["1/2", "2/3", "3/4", "4/5", "5/6", "6/7", "7/8", "8/9"]
}

test "the year that a count starts from is written on its own ash" {
  set_time_limit(120s)
  tab = examine(:record)
  tab.click("Count one layer up")
  label = middle_of(tab, xy(74.0, 300.0), xy(0.0, 80.0), color => color.b < 70 and color.r < 50)
  place = label else panic("the label is in view")
  click_at(tab, place.x, place.y)
  expect tab.texts(css(".count")) == ["The chalk is on the ash"]
}

test "in the tunnels, a thing glints in its place, then has a hint through it, and then is drawn" {
  set_time_limit(120s)
  glacier = Glacier(1)
  (find, found) = (glacier.find(:record), beside(:record))
  here = Vector.at(glacier.tunnels.stations[found.station else 0].at)
  in_layer = glacier.ice.place(Parcel { ..find.parcel, along: find.at.x + 3000 })
  place = pixel_in_tunnels(Vector.at(find.at), here)
  aside = pixel_in_tunnels(Vector.at(in_layer), here)

  tab = open_page(journal: Save { ..found, entries: [] })
  tab.set_reduced_motion(true)
  wait(1s)
  expect is_at(middle_of(tab, place, xy(3.0, 3.0), color => color.r > 240), place)

  bare = reds_round(tab, aside)
  camera_traced = Save { ..found, entries: [Entry { relic: :camera, is_traced: true }] }
  store(tab, camera_traced)
  wait(1s)
  hinted = reds_round(tab, aside)
  expect hinted[1] > bare[1] + 20 and (hinted[0], hinted[2]) == (bare[0], bare[2])

  store(tab, found)
  wait(1s)
  expect is_at(middle_of(tab, place, xy(8.0, 8.0), is_label), place)
}

fn reds_round(tab: BrowserTab, place: Vector) -> List<Int> {
  [-15.0, 0.0, 15.0].map(down => tab.color_at(css(canvas), place.x, place.y + down).r)
}

// In glacier 7, the camera and the record were both lost in 1920, in the year of Old Hob's ash.
const ash_glacier = 7

// Rewinds a find with no guess, and stops in a later year. The window is so large that the whole
// glacier has 6 pixels to a meter, which makes a layer 2 or 3 pixels thick.
fn rewind_to(
  year: Int,
  relic: Relic,
  others: List<Entry> = [],
  number: GlacierNumber = ash_glacier,
) -> BrowserTab {
  tab = open_page(journal: beside(relic, earlier: others, number: number))
  tab.set_reduced_motion(true)
  tab.click("Examine")
  tab.click("Just rewind")
  wait(500ms)
  tab.type("Year", "{year}")
  tab.resize(4060, 1560)
  wait(500ms)
  tab
}

// Where the rules put something in that view. It comes from the yearly flow, and not from the calls
// by which the page places things.
fn pixel_of(origin: Origin, time: F64, number: GlacierNumber = ash_glacier) -> Vector {
  ice = Glacier(number).ice
  before = Vector.at(ice.place(flow.carry(ice.snow, origin, whole(time))))
  after = Vector.at(ice.place(flow.carry(ice.snow, origin, whole(time) + 1)))
  (before.toward(after, time - time.floor()) - xy(335.0, 60.0)) * 6.0 + xy(1830.0, 780.0)
}

fn origin_of(relic: Relic) -> Origin { Glacier(ash_glacier).find(relic).origin }

fn is_at(found: Vector?, expected: Vector) -> Bool {
  ((found else return false) - expected).length() < 1.0
}

fn shows_record(tab: BrowserTab, time: F64) -> Bool {
  expected = pixel_of(origin_of(:record), time)
  is_at(middle_of(tab, expected, xy(7.0, 7.0), is_label), expected)
}

fn is_ash(color: TestColor) -> Bool { color.b < 200 }

// It looks 15 m uphill of the record, beyond its glow.
fn shows_its_ash(tab: BrowserTab, time: F64) -> Bool {
  origin = origin_of(:record)
  expected = pixel_of(Origin { ..origin, along: origin.along - 15_000 }, time)
  is_at(middle_of(tab, expected, xy(0.0, 7.0), is_ash), expected)
}

test "a find that's being rewound is where the flow had it, with its layer and its trail" {
  set_time_limit(120s)
  year = each(1925, 1990)
  tab = rewind_to(year, :record)
  expect shows_record(tab, F64(year)) and shows_its_ash(tab, F64(year))
  still_to_come = pixel_of(origin_of(:record), 2015.0)
  expect is_at(middle_of(tab, still_to_come, xy(0.0, 7.0), is_dot), still_to_come)
}

// Three years from the start, 5.3 years pass in a second, and a frame here takes half of one.
test "a find and its layer keep together between two midsummers" {
  set_time_limit(120s)
  tab = rewind_to(1923, :record)
  tab.set_reduced_motion(false)
  tab.click("Let the years pass")
  wait(500ms)
  expect shows_record(tab, 1925.65) and shows_its_ash(tab, 1925.65)
}

test "a companion that has been found is drawn where the flow had it" {
  set_time_limit(120s)
  year = each(1925, 1990)
  expect shows_record(rewind_to(year, :crown, others: [Entry { relic: :record }]), F64(year))
}

fn is_film_pink(color: TestColor) -> Bool { color.r > 215 and color.g < 170 and color.b > 170 }

test "a companion that's missing isn't drawn, but its hint passes through its place" {
  set_time_limit(120s)
  year = each(1925, 1990)
  tab = rewind_to(year, :crown)
  expected = pixel_of(origin_of(:record), F64(year))
  expect is_at(middle_of(tab, expected, xy(0.0, 7.0), is_film_pink), expected)
  expect not shows_record(tab, F64(year))
}

fn slide_to(tab: BrowserTab, year: Int) {
  tab.type("Year", "{year}")
  wait(500ms)
}

// Where a thing in the first glacier is drawn at a time, or where it's going to be dropped.
fn pixel_in_first(relic: Relic, time: F64) -> Vector {
  origin = Glacier(1).find(relic).origin
  pixel_of(origin, max(time, F64(origin.year)), number: 1)
}

fn is_station_orange(color: TestColor) -> Bool {
  color.r > 235 and 140 < color.g < 180 and color.b < 125
}

// The mug's companions that have a stretch through their places.
fn hinted(tab: BrowserTab, time: F64) -> List<Relic> {
  [Relic.cassette, :goggles, :knight].filter(relic => {
    expected = pixel_in_first(relic, time)
    is_at(middle_of(tab, expected, xy(0.0, 7.0), is_station_orange), expected)
  })
}

// The mug was lost in 1993, the cassette and the goggles in 1994, and the knight in 1995.
test "the mug's three stretches appear together in 1996, and are hidden again before it" {
  set_time_limit(120s)
  tab = rewind_to(1994, :mug, number: 1)
  for (year, count) in [(1994, 0), (1995, 0), (1996, 3), (1995, 0)] {
    slide_to(tab, year)
    expect hinted(tab, F64(year)).size == count
  }
}

// From 1994, one frame takes the years to 1995.35, and the next to 1997.58.
test "they appear no sooner when the years pass by themselves" {
  set_time_limit(120s)
  tab = rewind_to(1994, :mug, number: 1)
  tab.set_reduced_motion(false)
  tab.click("Let the years pass")
  for (time, count) in [(1995.35, 0), (1997.58, 3)] {
    wait(500ms)
    expect hinted(tab, time).size == count
  }
}

// The colors at the place of each of a find's companions, with these entries for them.
fn colors_with(tab: BrowserTab, rewound: Relic, others: List<Entry>, year: Int) -> List<TestColor> {
  entries = others + [Entry { relic: rewound, is_traced: true }]
  store(tab, Save { entries })
  slide_to(tab, year)
  rewound.expedition.relics().filter(relic => relic != rewound).map(relic => {
    place = pixel_in_first(relic, F64(year))
    tab.color_at(css(canvas), place.x, place.y)
  })
}

// A stretch and a thing look different, so a place looks the same either way only if neither is
// drawn. These three were lost in their parties' first, second and third summers.
test "nothing is painted of an untraced companion, found or missing, until the third summer" {
  set_time_limit(5m)
  rewound = each(Relic.camera, Relic.mitten, Relic.chapel_key)
  lost = Glacier(1).find(rewound).origin.year
  found =
    rewound.expedition.relics().filter(relic => relic != rewound).map(relic => Entry { relic })
  tab = rewind_to(lost, rewound, number: 1)
  for year in lost + 1..=lost + 3 {
    if_missing = colors_with(tab, rewound, [], year)
    for i, color in colors_with(tab, rewound, found, year) {
      expect (color == if_missing[i]) == (year < lost + 3)
    }
  }
}

fn is_cream(color: TestColor) -> Bool { (color.r, color.g, color.b) == (251, 241, 217) }

// Of these two, which are both partly cream, the ones that are drawn.
fn drawn(tab: BrowserTab, time: F64) -> List<Relic> {
  [Relic.cassette, :knight].filter(relic => {
    middle_of(tab, pixel_in_first(relic, time), xy(0.0, 7.0), is_cream) is not none
  })
}

test "a rewind from the notebook shows a traced companion in its own summer, and the rest later" {
  set_time_limit(120s)
  others = [Entry { relic: :mug, is_traced: true }, Entry { relic: :knight }]
  tab = rewind_to(1996, :cassette, others: others, number: 1)
  expect drawn(tab, 1996.0) == [:cassette] and hinted(tab, 1996.0) == []
  slide_to(tab, 1997)
  expect drawn(tab, 1997.0) == [:cassette, :knight] and hinted(tab, 1997.0) == [:goggles]

  tab.press_in("Let the years pass", "n")
  tab.click("Rewind the enamel mug again")
  wait(500ms)
  for year in [1994, 1995] {
    slide_to(tab, year)
    expect drawn(tab, F64(year)) == [:cassette] and hinted(tab, F64(year)) == []
  }

  slide_to(tab, 1996)
  expect drawn(tab, 1996.0) == [:cassette, :knight] and hinted(tab, 1996.0) == [:goggles]
}

const kestrel_uncovered = Save { ..kestrel_sought, tins: [:station], cuts: 1 }

// The middle of a tin's label, which is in its party's color, is 4 of its 48 parts below its own.
test "an uncovered tin is drawn in its place in the wall, on the map and on the chart" {
  set_time_limit(120s)
  tab = open_page(journal: kestrel_uncovered)
  tab.set_reduced_motion(true)
  glacier = Glacier(1)
  (at, here) =
    (Vector.at(tins.bury(glacier, :station).at), Vector.at(glacier.tunnels.stations[881].at))
  expect ["x", "y"].map(name => tab.attribute(css(".chart .tin"), name)?.to_float())
    == [some(at.x - 5.0), some(at.y - 5.0)]
  wait(1s)
  in_wall = pixel_in_tunnels(at, here) + xy(0.0, 3.0)
  expect is_station_orange(tab.color_at(css(canvas), in_wall.x, in_wall.y))

  // The explorer's dot would cover it on the map.
  store(tab, Save { ..kestrel_uncovered, station: 9 })
  reload(tab)
  tab.click("Map")
  wait(1s)
  on_map = pixel_on_map(at) + xy(0.0, 2.0)
  expect is_station_orange(tab.color_at(css(canvas), on_map.x, on_map.y))
}

// Where the label of Station Kestrel's tin is in a rewind of the whole glacier.
fn tin_label(year: Int) -> Vector {
  pixel_of(Origin { year: 1995, along: 224_000 }, F64(year), number: 1) + xy(-0.4, 3.0)
}

test "the notebook rewinds a tin again, through its layer to the meter on its page" {
  set_time_limit(120s)
  tab = open_page(journal: kestrel_uncovered)
  tab.set_reduced_motion(true)
  tab.click("Notebook")
  expect tab.texts(css(".uncovered p")) == [Expedition.station.letter()]
  tab.click("Rewind the tin of Station Kestrel again")
  wait(1s)
  expect tab.texts(css(".calendar")) == ["1995"]
  expect tab.texts(css(".side blockquote")) == [Expedition.station.letter()]
  expect tab.texts(css(".facts"))
    == ["Buried in 1995, 224 m from the head. The ice has carried it 35 m."]
  tab.resize(4060, 1560)
  for year in [1996, 2015] {
    slide_to(tab, year)
    label = tin_label(year)
    expect is_at(middle_of(tab, label, xy(18.0, 9.0), is_station_orange), label)
  }

  expect saved_text(tab) == json.encode(kestrel_uncovered)
}

// The years in which a rewind draws anything of the tin's color near its place, each with whether
// that's just where the flow had it.
fn years_with_tin(tab: BrowserTab, rewind: Str) -> List<(Int, Bool)> {
  tab.press("n")
  tab.click(rewind)
  wait(500ms)
  [1996, 2015, 2025].filter_map(year => {
    slide_to(tab, year)
    label = tin_label(year)
    (year, is_at(try middle_of(tab, label, xy(18.0, 9.0), is_station_orange), label))
  })
}

test "a buried tin isn't drawn in the rewind of a find from its summer, and is in its own" {
  set_time_limit(5m)
  tab = open_page(journal: kestrel_sought)
  tab.set_reduced_motion(true)
  tab.resize(4060, 1560)
  expect years_with_tin(tab, "Rewind the chess knight again") == []
  store(tab, kestrel_uncovered)
  tab.press("escape")
  expect years_with_tin(tab, "Rewind the tin of Station Kestrel again")
    == [(1996, true), (2015, true), (2025, true)]
}

// Ice is blue, even in the lamplight, and ash is dark. A glint, and this party's hint or tin, are
// bright and warm. In the wall's view, a meter is 59.4 pixels.
test "a buried tin shows nowhere, with or without its page, and nothing stops the explorer for it" {
  set_time_limit(5m)
  save = each(Save { station: 881 }, kestrel_sought, kestrel_uncovered)
  tab = open_page(journal: Save { ..save, station: 878 })
  tab.set_reduced_motion(true)
  tab.key_down("right")
  wait(2s)
  tab.key_up("right")
  expect saved(tab).walked.has(884)

  store(tab, save)
  reload(tab)
  is_uncovered = not save.tins.is_empty()
  expect tab.count(css(".chart .tin")) == save.tins.size and tab.count(css(".chart .clue")) == 0
  at = Vector.at(tins.bury(Glacier(1), :station).at)
  here = Vector.at(Glacier(1).tunnels.stations[881].at)
  for (key, pixel) in [
    ("escape", pixel_in_tunnels(at, here)),
    ("r", (at - here) * 59.4 + xy(250.0, 300.0)),
    ("m", pixel_on_map(at) + xy(0.0, 8.0)),
  ] {
    for pressed in ["escape", key] { tab.press(pressed) }
    wait(1s)
    warm = middle_of(tab, pixel, xy(8.0, 3.0), color => color.r > max(200, color.b))
    expect (key, warm is not none) == (key, is_uncovered)
  }
}
