// Helpers for the tests that open the page.
import shading { Vec2 }
import test_tabs { BrowserTab, TestColor, css, open_blank_tab, wait }
import ./pointing { click_at, middle, pixel_of }
import ./rules/grid { Spot }

// Drawing is slow without a real GPU, so it's only on while a test looks.
pub fn open_meadow(
  address: Str = "/?seed=1",
  width: Int = 1000,
  height: Int = 600,
  has_touch_screen: Bool = false,
) -> BrowserTab {
  tab = open_blank_tab()
  if has_touch_screen { tab.add_touch_screen() }
  tab.add_gpu()
  tab.resize(width, height)
  tab.set_frame_rate(10)
  tab.set_gpu_drawing(false)
  tab.visit(address)
  wait(200ms)
  tab
}

pub fn open_phone(address: Str, width: Int, height: Int) -> BrowserTab {
  open_meadow(address, width: width, height: height, has_touch_screen: true)
}

pub fn look(tab: BrowserTab) {
  tab.set_gpu_drawing(true)
  wait(200ms)
  tab.set_gpu_drawing(false)
}

pub fn color_at(tab: BrowserTab, at: Vec2) -> TestColor {
  (x, y) = pixel_of(tab, at)
  tab.color_at(css("canvas"), x, y)
}

pub fn brightness(color: TestColor) -> Int { (color.r + color.g + color.b) / 3 }
pub fn is_grass(color: TestColor) -> Bool { color.r < color.g < 200 and color.g > color.b + 20 }

pub fn is_clear_water(color: TestColor) -> Bool {
  color.b >= color.g > color.r + 10 and color.b > 80
}

pub fn is_green_dye(color: TestColor) -> Bool {
  color.g > max(color.r, color.b) + 60 and color.g > 170
}

pub fn is_pink_dye(color: TestColor) -> Bool { color.r > color.b > color.g + 30 }

// Whether there's a white dash on the circle three cells from a place.
pub fn has_ring(tab: BrowserTab, center: Spot) -> Bool {
  List
    .filled_by(10, k => color_at(tab, middle(center) + shading.direction(F32(k) * 0.07) * 3))
    .any(color => min(color.r, min(color.g, color.b)) > 170)
}

// Moves the cursor with the arrow keys.
pub fn walk(tab: BrowserTab, from: Spot, to: Spot) {
  for _ in 0..(to.x - from.x).abs() {
    tab.press(if to.x > from.x { "right" } else { "left" })
  }

  for _ in 0..(to.y - from.y).abs() {
    tab.press(if to.y > from.y { "down" } else { "up" })
  }
}

// The label of a sinkhole, such as "A", or of a spring, such as "Otter".
pub fn label(name: Str) -> Text { css(".label", showing: name) }

// This is for a test that goes through them all. The sinkholes count from 0, and then the springs.
pub fn nth_label(place: Int) -> Text { css(".label:nth-of-type({place + 1})") }

// Takes up the tool that's on this key, and uses it by Enter on a label.
pub fn use_on(tab: BrowserTab, key: Str, target: Str) {
  tab.press(key)
  tab.press_in(target, "enter")
}

// Takes up the pencil that's on this key, and draws a straight line between two labels.
pub fn mark(tab: BrowserTab, key: Str, from: Str, to: Str) {
  use_on(tab, key, label(from))
  tab.press_in(label(to), "enter")
}

pub fn bore(tab: BrowserTab, spot: Spot) {
  tab.press("b")
  click_at(tab, middle(spot))
}
