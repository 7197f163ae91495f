// Helpers for the tests that open the page.
import shading { Vec2 }
import test_tabs { BrowserTab, TestColor, css, open_blank_tab, wait }
import ./pointing { middle, pixel_of }
import ./rules/cave { Cave }
import ./rules/geology
import ./rules/grid { Spot }

// The cave that `open_meadow` opens. A runs through gravel to Willow, B through a pool to Mill, and
// C by an open passage to Otter.
pub fn first_cave() -> Cave { geology.invent(:cowslip, 1) }

// Drawing is slow without a real GPU, so it's only on while a test looks.
pub fn open_meadow(address: Str = "/?seed=1") -> BrowserTab {
  tab = open_blank_tab()
  tab.add_gpu()
  tab.resize(1000, 600)
  tab.set_frame_rate(10)
  tab.set_gpu_drawing(false)
  tab.visit(address)
  wait(200ms)
  tab
}

pub fn open_phone(address: Str, width: Int, height: Int) -> BrowserTab {
  tab = open_blank_tab()
  tab.add_touch_screen()
  tab.add_gpu()
  tab.resize(width, height)
  tab.set_frame_rate(10)
  tab.set_gpu_drawing(false)
  tab.visit(address)
  tab
}

pub fn look(tab: BrowserTab) {
  tab.set_gpu_drawing(true)
  wait(200ms)
  tab.set_gpu_drawing(false)
}

pub fn color_at(tab: BrowserTab, at: Vec2) -> TestColor {
  (x, y) = pixel_of(tab, at)
  tab.color_at(css("canvas"), x, y)
}

pub fn brightness(color: TestColor) -> Int { (color.r + color.g + color.b) / 3 }
pub fn is_grass(color: TestColor) -> Bool { color.r < color.g < 200 and color.g > color.b + 20 }

pub fn is_clear_water(color: TestColor) -> Bool {
  color.b >= color.g > color.r + 10 and color.b > 80
}

pub fn is_green_dye(color: TestColor) -> Bool {
  color.g > max(color.r, color.b) + 60 and color.g > 170
}

pub fn is_pink_dye(color: TestColor) -> Bool { color.r > color.b > color.g + 30 }

// Whether there's a white dash on the circle three cells from a place.
pub fn has_ring(tab: BrowserTab, center: Spot) -> Bool {
  List
    .filled_by(10, k => color_at(tab, middle(center) + shading.direction(F32(k) * 0.07) * 3))
    .any(color => min(color.r, min(color.g, color.b)) > 170)
}

// Moves the cursor with the arrow keys.
pub fn walk(tab: BrowserTab, from: Spot, to: Spot) {
  for _ in 0..(to.x - from.x).abs() {
    tab.press(if to.x > from.x { "right" } else { "left" })
  }

  for _ in 0..(to.y - from.y).abs() {
    tab.press(if to.y > from.y { "down" } else { "up" })
  }
}

// A place's label. The sinkholes count from 0, and the springs come after them.
pub fn nth_label(place: Int) -> Text { css(".label:nth-of-type({place + 1})") }
