import test_tabs { BoundingBox, BrowserTab, css }
import ./helpers { open_page }
import ./rules/glacier { Glacier, glacier_count }
import ./rules/expeditions { Relic }

with test_tabs

fn is_in(box: BoundingBox, pixel: Vector) -> Bool {
  box.x <= pixel.x <= box.x + box.width and box.y <= pixel.y <= box.y + box.height
}

// The places that are off the map or under a panel, even once it has been dragged toward them.
fn hidden_on_map(tab: BrowserTab, width: Int, height: Int, places: [Vector]) -> List<Vector> {
  tab.resize(width, height)
  size = xy(F64(width), F64(height))
  whole_window = BoundingBox { x: 0.0, y: 0.0, width: size.x, height: size.y }
  panels = tab.bounding_boxes(css(".panel"))
  places.filter(place => {
    pixel = on_map(size, place.x).to_screen(place)
    not is_in(whole_window, pixel) or panels.any(panel => is_in(panel, pixel))
  })
}

test "the map shows the deepest finds on a phone that's held sideways, and in a wide, low window" {
  tab = open_page()
  tab.click("Map")
  (width, height) = each((844, 340), (1920, 520))
  places = [Relic.clog, :chapel_key].map(relic => Vector.at(Glacier(1).find(relic).at))
  expect hidden_on_map(tab, width, height, places) == []
}

test "the map shows every find of every glacier, clear of its panels, in any shape of window" {
  set_time_limit(120s)
  finds = List.filled_by(glacier_count, i => Glacier(i + 1)).flat_map(glacier => glacier.finds)
  places = finds.map(find => Vector.at(find.at))
  tab = open_page(has_touch_screen: each(false, true))
  tab.click("Map")
  for width in [320, 390, 480, 568, 667, 844, 1280, 1920, 3440] {
    for height in [300, 340, 420, 520, 800, 1400] {
      expect (width, height, hidden_on_map(tab, width, height, places).size) == (width, height, 0)
    }
  }
}
