import test_tabs { css }
import ./helpers { beside, finished, open_overlook, open_page }
import ./rules/journal { Save }

with test_tabs

fn page_saying(meters: Int) -> Text {
  "In our last summer we buried a tin, {meters} m from the head of the glacier."
}

test "tracing a party's fourth thing earns its page, with its ending and in the notebook" {
  set_time_limit(120s)
  tab = open_page(journal: beside(:knight, earlier: finished([:station])[..3]))
  tab.click("Notebook")
  expect tab.count(css(".diary")) == 0 and tab.count(css(".tin-score")) == 0
  tab.click("Close")
  tab.click("Examine")
  tab.click("Just rewind")
  tab.click("Skip to the surface")
  tab.type("Year", "2026")
  expect tab.has_text(css(".side"), "The game went on by post for thirty years.")
  expect tab.texts(css(".side .diary p")) == [page_saying(224)]
  tab.click("Back to the tunnels")
  tab.click("Notebook")
  expect tab.texts(css(".diary p")) == [page_saying(224)]
  expect tab.texts(css(".tin-score")) == ["0 of 5 tins, in 0 cuts"]
}

// The browser works the tins out for itself, so this sees that it gets the same ones.
test "each glacier has its own pages" {
  set_time_limit(120s)
  (glacier, meters) = each(
    (1, [224, 162, 229, 376, 255]),
    (58, [202, 151, 260, 372, 143]),
    (100, [181, 187, 142, 371, 118]),
  )

  tab = open_overlook(journal: Save { glacier, entries: finished(Expedition.all) })
  expect tab.texts(css(".tin-score")) == ["0 of 5 tins, in 0 cuts"]
  tab.click("Read the notebook")
  expect tab.texts(css(".diary p")) == meters.map(figure => page_saying(figure))
}

test "a page has its working after three misses, unless its tin has been uncovered" {
  misses = each(2, 3)
  entries = finished([:station, :film])
  tab = open_page(journal: Save { entries, tins: [:film], cuts: 9, misses })
  tab.click("Notebook")
  expect tab.texts(css(".tin-score")) == ["1 of 5 tins, in 9 cuts"]
  expect tab.texts(css(".working")).join("")
    == if misses == 3 { "Try 259 m along, in the layer of 1995." } else { "" }
}
