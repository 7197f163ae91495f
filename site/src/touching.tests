// Tests that only a tap uses the tool in hand, and that a swipe scrolls the page.
import test_tabs { BrowserTab, css, open_blank_tab }
import ./playing { middle, pixel_of }
import ./rules/geology

with test_tabs

// The meadow is at the window's top left, so its pixels are the window's until the page scrolls.
fn open_phone(address: Str = "/?seed=7") -> BrowserTab {
  tab = open_blank_tab()
  tab.add_touch_screen()
  tab.add_gpu()
  tab.resize(390, 664)
  tab.set_frame_rate(10)
  tab.set_gpu_drawing(false)
  tab.visit(address)
  tab
}

fn meadow() -> Text { css("canvas") }
fn has_scrolled(tab: BrowserTab) -> Bool { tab.bounding_box(meadow()).y < 0.0 }

fn swipe(tab: BrowserTab, from: (F64, F64), to: (F64, F64)) {
  tab.finger_down(meadow(), from.0, from.1)
  tab.finger_move(meadow(), to.0, to.1)
  tab.finger_up()
}

test "a swipe up from a sinkhole's label scrolls the page, and pours nothing" {
  set_time_limit(5m)
  tab = open_phone()
  swipe(tab, (205.0, 113.0), (205.0, 5.0))
  expect tab.texts(css(".poured")) == [] and has_scrolled(tab)
}

test "neither a swipe nor a pinch bores a hole" {
  set_time_limit(5m)
  tab = open_phone()
  tab.tap("Drill ×3")
  if each(true, false) {
    swipe(tab, (195.0, 160.0), (195.0, 40.0))
  } else {
    for finger, x in [120.0, 160.0] { tab.finger_down(meadow(), x, 170.0, finger: finger + 1) }
    for finger, x in [80.0, 200.0] { tab.finger_move(meadow(), x, 170.0, finger: finger + 1) }
    for finger in [1, 2] { tab.finger_up(finger: finger) }
  }

  expect tab.is_visible("Drill ×3")
}

test "a tap that slides a little still pours, and a pencil draws without scrolling" {
  set_time_limit(5m)
  tab = open_phone()
  swipe(tab, (205.0, 113.0), (211.0, 113.0))
  expect tab.texts(css(".poured")) == ["Green into B"]

  tab.tap("Passage")
  cave = geology.invent(:cowslip, 7)
  swipe(tab, pixel_of(tab, middle(cave.springs[0])), pixel_of(tab, middle(cave.sinkholes[0])))
  expect tab.texts(css(".marked")) == ["A to Willow"] and not has_scrolled(tab)
}
