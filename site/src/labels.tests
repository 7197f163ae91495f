// Tests that all of a label means its own place.
import test_tabs { BrowserTab, css }
import ./playing { open_phone, pin }

with test_tabs

const moor = "/?seed=19&meadow=owl"

fn tap_at(tab: BrowserTab, x: F64, y: F64) {
  tab.finger_down(css("canvas"), x, y)
  tab.finger_up()
}

fn tap_middle(tab: BrowserTab, place: Int) {
  box = tab.bounding_box(pin(place))
  tap_at(tab, box.x + box.width / 2.0, box.y + box.height / 2.0)
}

test "the 16 of F's label means F, though E is nearer, and the corner of A's means A" {
  set_time_limit(5m)
  tab = open_phone(moor, 390, 800)
  tap_at(tab, 327.0, 93.0)
  tap_at(tab, 32.0, 124.0)
  expect tab.texts(css(".poured")) == ["Green into F", "Pink into A"]

  tab.tap("Dam ×2")
  tap_at(tab, 327.0, 93.0)
  expect tab.texts(css(".pin", showing: "→")) == ["F 16 → 8 L/s", "Mill 24 → 16 L/s"]
  expect tab.is_visible("E 14 L/s")

  tab.tap("Passage")
  tap_at(tab, 327.0, 93.0)
  tap_middle(tab, 10)
  expect tab.texts(css(".marked")) == ["F to Trout"]
}
