import test_tabs { BrowserTab, becomes_true, css, role, wait }
import ./helpers { beside, canvas, finished, open_page, reload }
import ./rules/expeditions { Expedition, Relic }
import ./rules/journal { Entry, Save }

with test_tabs

fn rewind_with(tab: BrowserTab, typed: Str) {
  tab.click("Examine")
  tab.type("The year it was lost", typed)
  tab.press("enter")
}

fn shown_year(tab: BrowserTab) -> Int {
  tab.texts(css(".calendar"))[0].to_int() else panic("the calendar shows a year")
}

// The mug was dropped 33 years ago, and has moved a little over 1.1 m a year since.
test "a rewind runs back to the year of the loss, and tells how far the find has come" {
  set_time_limit(120s)
  tab = open_page(journal: beside(:mug))
  rewind_with(tab, "1993")
  wait(2s)
  expect 1993 < shown_year(tab) < 2026 and not tab.is_visible("Station Kestrel")
  expect becomes_true(10s, () => tab.is_visible("Station Kestrel"))
  expect shown_year(tab) == 1993
  expect tab.texts(css(".facts"))
    == ["Lost in 1993. You dated it exactly. The ice has carried it 37 m, and buried it 21 m deep."]

  tab.click("Let the years pass")
  expect becomes_true(10s, () => tab.is_visible("Back to the tunnels"))
  expect shown_year(tab) == 2026
  tab.click("Back to the tunnels")
  expect tab.is_visible("Rewind again") and tab.is_visible("Lost in 1993")
}

test "a wrong date stands, even after a reload in the middle of its rewind" {
  set_time_limit(120s)
  tab = open_page(journal: beside(:teapot))
  rewind_with(tab, "1884")
  reload(tab)
  tab.click("Rewind again")
  tab.click("Skip to the surface")
  expect tab.has_text(css(".facts"), "Lost in 1868. You said 1884, which is 16 years too late.")
}

test "a count that's typed in place of a year is refused, and a blank is allowed" {
  set_time_limit(120s)
  tab = open_page(journal: beside(:mug))
  rewind_with(tab, "4")
  expect tab.texts(role(:alert)) == ["Give a year from 1350 to 2026, or leave it blank."]
  tab.type("The year it was lost", " ")
  tab.click("Just rewind")
  tab.click("Skip to the surface")
  expect tab.has_text(css(".facts"), "You didn't date it.")
}

test "the slider stops the years wherever it's put" {
  set_time_limit(120s)
  tab = open_page(journal: beside(:teapot))
  rewind_with(tab, "1868")
  tab.click("Skip to the surface")
  tab.click("Let the years pass")
  wait(1s)
  tab.type("Year", "1900")
  wait(2s)
  expect shown_year(tab) == 1900
}

fn hint_after(tab: BrowserTab, typed: Str) -> Text {
  rewind_with(tab, typed)
  tab.click("Skip to the surface")
  tab.type("Year", "2026")
  tab.texts(css(".companions"))[0]
}

test "an exact date narrows the search for the companions that are still missing" {
  set_time_limit(120s)
  hint = hint_after(open_page(journal: beside(:mug, earlier: [Entry { relic: :knight }])), "1993")
  expect hint.starts_with("The ice took 2 more things from their trail.")
  expect hint.ends_with("An exact date has narrowed the search to 24 m.")
}

test "a date that's a year out leaves the search wide" {
  set_time_limit(120s)
  hint = hint_after(open_page(journal: beside(:mug)), "1994")
  expect hint.starts_with("The ice took 3 more things") and hint.ends_with("from 80 m to 24 m.")
}

test "tracing an expedition's last thing tells how its story ends" {
  set_time_limit(120s)
  earlier = [Relic.cassette, :goggles, :knight].map(relic => Entry { relic, is_traced: true })
  hint = hint_after(open_page(journal: beside(:mug, earlier: earlier)), "")
  expect hint.ends_with("The game went on by post for thirty years.")
}

test "finding all of a party's things earns no ending, page or cut until they're traced" {
  set_time_limit(120s)
  earlier = [Relic.cassette, :goggles, :knight].map(relic => Entry { relic })
  tab = open_page(journal: beside(:mug, earlier: earlier))
  expect hint_after(tab, "")
    == "You've found all that they lost. Rewind the rest to learn how their story ends."
  expect tab.count(css(".diary")) == 0
  tab.click("Back to the tunnels")
  tab.click("Read the wall")
  expect tab.is_visible("One layer up") and not tab.is_visible("Cut here")
  tab.press("n")
  expect tab.is_visible("Still to rewind") and tab.count(css(".diary")) == 0
}

test "with less motion, a rewind goes straight to the surface" {
  set_time_limit(120s)
  tab = open_page(journal: beside(:handbell))
  tab.set_reduced_motion(true)
  rewind_with(tab, "1740")
  wait(1s)
  expect shown_year(tab) == 1740
}

// The view has 23.8 pixels to a meter, and the starting point is at 250 across and 348 down.
test "the find is drawn lying on the snow, under the sky and beside its party" {
  set_time_limit(120s)
  tab = open_page(journal: beside(:mitten))
  tab.set_reduced_motion(true)
  rewind_with(tab, "")
  wait(1s)
  mitten = tab.color_at(css(canvas), 252.0, 329.0)
  expect mitten.r > 200 and mitten.g < 110
  (sky, snow) = (tab.color_at(css(canvas), 250.0, 130.0), tab.color_at(css(canvas), 190.0, 352.0))
  expect sky.b > sky.r + 40 and snow.r > 170 and snow.b > 220
  coats = List.filled_by(30, i => tab.color_at(css(canvas), 305.0, 320.0 + F64(i)))
  expect coats.any(color => (color.r, color.g, color.b) == (63, 111, 74))
}

// The last of each party stands 305 pixels across, in a bobble hat, a cloche, a straw hat, a
// bicorne or a linen cap.
test "each party wears a hat of its own" {
  set_time_limit(120s)
  tab = open_page(journal: Save { entries: finished(Expedition.all) })
  tab.set_reduced_motion(true)
  for (relic, hat) in [
    (Relic.mug, (25, 181, 176)),
    (:crown, (227, 176, 75)),
    (:mitten, (236, 211, 140)),
    (:ink, (43, 38, 56)),
    (:clog, (247, 240, 220)),
  ] {
    tab.press("n")
    tab.click("Rewind the {relic.title} again")
    wait(1s)
    heads =
      List.filled_by(90, i => tab.color_at(css(canvas), 303.5 + F64(i % 3), 303.0 + F64(i / 3)))
    expect (relic, heads.any(color => (color.r, color.g, color.b) == hat)) == (relic, true)
  }
}

// If two tabs save at the same moment, one's find can be lost while it's still in sight.
test "the first guess counts even for a find that has gone missing from the save" {
  set_time_limit(120s)
  tab = open_page(journal: Save { ..beside(:mug), entries: [] })
  rewind_with(tab, "1990")
  tab.click("Skip to the surface")
  expect tab.has_text(css(".facts"), "You said 1990")
  tab.click("Step back")
  expect tab.is_visible("Rewind again")
}

// The sky and the mountains have more red in them than the ice does, and the rock is dark.
fn ice_rows(tab: BrowserTab, x: F64, end: F64) -> List<F64> {
  List.filled_by(whole(end / 3.0), i => 3.0 * F64(i)).filter(y => {
    color = tab.color_at(css(canvas), x, y)
    color.b > 150 and color.b > color.r + 100
  })
}

test "on a phone, the whole glacier is centered above the panel, however tall that is" {
  set_time_limit(120s)
  earlier = each(List<Entry>(), finished([:station])[1..])
  tab = open_page(journal: beside(:mug, earlier: earlier))
  tab.resize(390, 800)
  tab.set_reduced_motion(true)
  rewind_with(tab, "")
  wait(1s)
  tab.click("Let the years pass")
  wait(1s)
  panel_top = tab.bounding_box(css(".side")).y
  above = ice_rows(tab, 20.0, panel_top).first() else panic("the head is in view")
  below = panel_top - (ice_rows(tab, 370.0, panel_top).last() else panic("the foot is in view"))
  expect (above - below).abs() < 20.0
}
