import test_tabs { becomes_true, css }
import ./helpers { beside, open_overlook, open_page, saved, saved_text, visit_with }
import ./rules/expeditions { Relic }
import ./rules/journal { Entry, Save }

with test_tabs

const some_way_in = Save {
  entries: [
    Entry { relic: :teapot, is_traced: true, guess: 1870 },
    Entry { relic: :mug, is_traced: true, guess: 1993 },
    Entry { relic: :cassette },
    Entry { relic: :knight, is_traced: true },
  ],
  station: 460,  // This is on the branch that leads to the cassette.
}

test "an empty notebook gives nothing away" {
  tab = open_page()
  tab.click("Notebook")
  expect tab.texts(css(".score")) == ["0 of 20 traced, and 0 dated exactly"]
  expect tab.texts(css(".notebook h3")) == List.filled(5, "An unknown party")
  tab.click("Ledger")
  expect tab.is_visible("Rewind a find, and it's entered here.")
}

test "the notebook names the expeditions that are known, and dates only what's been traced" {
  tab = open_page(journal: some_way_in)
  tab.click("Notebook")
  expect tab.texts(css(".score")) == ["3 of 20 traced, and 1 dated exactly"]
  expect tab.texts(css(".chapter h3")) == [
    "Station Kestrel",
    "An unknown party",
    "Miss Harrow's Ascent",
    "An unknown party",
    "An unknown party",
  ]
  expect tab.texts(css(".chapter b"))[..4]
    == ["Enamel mug, 1993", "Cassette tape", "Snow goggles", "Chess knight, 1995"]
  expect tab.texts(css(".missing p"))[..2] == ["Found, but not yet rewound.", "Still in the ice."]
  expect tab.count(css(".chapter blockquote")) == 0
}

test "the ledger has each traced find's figures, and can be sorted by year" {
  tab = open_page(journal: some_way_in)
  tab.click("Notebook")
  tab.click("Ledger")
  tab.click("Lost")
  expect tab.texts(css("tbody tr")) == [
    "Teapot 1868 1870 171 m 62 m",
    "Enamel mug 1993 1993 37 m 21 m",
    "Chess knight 1995 – 35 m 17 m",
  ]
}

test "the ledger shows a guess that's no year as a blank, and the find stays traced" {
  set_time_limit(120s)
  (guess, shown) = each(
    ("-9007199254740991", "–"),
    ("-9223372036854775808", "–"),
    ("1349", "–"),
    ("2027", "–"),
    ("1350", "1350"),
    ("2026", "2026"),
  )

  text = `{"station":38,"entries":[{"relic":"mug","is_traced":true,"guess":` + guess + "}]}"
  tab = visit_with(text)
  tab.press("n")
  tab.click("Ledger")
  expect tab.texts(css("tbody tr")) == ["Enamel mug 1993 {shown} 37 m 21 m"]
  expect saved_text(tab) == text
}

test "the notebook leads back to a find that was passed by" {
  set_time_limit(120s)
  tab = open_page(journal: some_way_in)
  tab.click("Notebook")
  tab.click("Walk to the cassette tape")
  expect becomes_true(60s, () => tab.is_visible("Examine"))
  expect tab.texts(css(".sighting h2")) == ["Cassette tape"]
}

const all_traced = Relic.all.map(relic => Entry { relic, is_traced: true, guess: 1800 })

// In glacier 25, something else is in sight wherever the spectacles are, and it gets the card.
test "a find that's never alone in the lamplight can be rewound again with the keyboard" {
  tab = open_overlook(journal: Save { ..beside(:spectacles, number: 25), entries: all_traced })
  tab.click("Back to the tunnels")
  expect tab.texts(css(".sighting h2"))[0] != "Spectacles"
  tab.press("n")
  tab.press_in("Rewind the spectacles again", "enter")
  expect tab.texts(css(".side h2")) == ["Spectacles"] and tab.is_focused("Skip to the surface")
}

test "the notebook rewinds each traced find again, from anywhere, and changes no guess" {
  set_time_limit(120s)
  tab = open_overlook(journal: Save { entries: all_traced })
  tab.set_reduced_motion(true)
  for relic in Relic.all {
    tab.press("n")
    tab.press_in("Rewind the {relic.title} again", "enter")
    expect tab.texts(css(".side h2")) == [relic.heading()]
    expect becomes_true(2s, () => tab.is_visible("Let the years pass"))
  }

  expect saved(tab).entries == all_traced
}

test "the notebook doesn't offer to rewind what hasn't been dated" {
  tab = open_page(journal: some_way_in)
  tab.click("Notebook")
  expect tab.count(css(".chapter button")) == 3 and tab.count(css(".missing button")) == 0
}
