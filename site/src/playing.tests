// Helpers for the tests that open the page. Places are in cells, as the picture measures them.
import shading { Vec2, vec2 }
import test_tabs { BrowserTab, TestColor, css, open_blank_tab, wait }
import ./rules/cave { Cave }
import ./rules/geology
import ./rules/grid { Spot }

// The cave that `open_meadow` opens. A runs through gravel to Willow, B through a pool to Mill, and
// C by an open passage to Otter.
pub fn first_cave() -> Cave { geology.invent(:cowslip, 1) }

// Drawing is slow without a real GPU, so it's only on while a test looks.
pub fn open_meadow(address: Str = "/?seed=1") -> BrowserTab {
  tab = open_blank_tab()
  tab.add_gpu()
  tab.resize(1000, 600)
  tab.set_frame_rate(10)
  tab.set_gpu_drawing(false)
  tab.visit(address)
  wait(200ms)
  tab
}

// The meadow is at the window's top left, so its pixels are the window's until the page scrolls.
pub fn open_phone(address: Str, width: Int, height: Int) -> BrowserTab {
  tab = open_blank_tab()
  tab.add_touch_screen()
  tab.add_gpu()
  tab.resize(width, height)
  tab.set_frame_rate(10)
  tab.set_gpu_drawing(false)
  tab.visit(address)
  tab
}

pub fn look(tab: BrowserTab) {
  tab.set_gpu_drawing(true)
  wait(200ms)
  tab.set_gpu_drawing(false)
}

// Columns and rows count from 1, as the cursor names them.
pub fn cell(column: Int, row: Int) -> Spot { Spot { x: column - 1, y: row - 1 } }

pub fn middle(spot: Spot) -> Vec2 { vec2(F32(spot.x) + 0.5, F32(spot.y) + 0.5) }

// This is worked out afresh, so that a mistake in the page's own camera shows.
pub fn pixel_of(tab: BrowserTab, at: Vec2) -> (F64, F64) {
  box = tab.bounding_box(css("canvas"))
  scale = min(box.width / 56.0, box.height / 40.0)
  (box.width / 2.0 + (F64(at.x) - 28.0) * scale, box.height / 2.0 + (F64(at.y) - 20.0) * scale)
}

pub fn color_at(tab: BrowserTab, at: Vec2) -> TestColor {
  (x, y) = pixel_of(tab, at)
  tab.color_at(css("canvas"), x, y)
}

pub fn brightness(color: TestColor) -> Int { (color.r + color.g + color.b) / 3 }
pub fn is_grass(color: TestColor) -> Bool { color.r < color.g < 200 and color.g > color.b + 20 }

pub fn is_clear_water(color: TestColor) -> Bool {
  color.b >= color.g > color.r + 10 and color.b > 80
}

pub fn is_green_dye(color: TestColor) -> Bool {
  color.g > max(color.r, color.b) + 60 and color.g > 170
}

pub fn is_pink_dye(color: TestColor) -> Bool { color.r > color.b > color.g + 30 }

// Whether there's a white dash on the circle three cells from a place.
pub fn has_ring(tab: BrowserTab, center: Spot) -> Bool {
  List
    .filled_by(10, k => color_at(tab, middle(center) + shading.direction(F32(k) * 0.07) * 3))
    .any(color => min(color.r, min(color.g, color.b)) > 170)
}

pub fn point_at(tab: BrowserTab, at: Vec2) {
  (x, y) = pixel_of(tab, at)
  tab.point_at(css("canvas"), x, y)
}

pub fn click_at(tab: BrowserTab, at: Vec2) {
  point_at(tab, at)
  tab.pointer_down()
  tab.pointer_up()
}

pub fn drag_through(tab: BrowserTab, places: [Vec2]) {
  for k, at in places {
    point_at(tab, at)
    if k == 0 { tab.pointer_down() }
  }

  tab.pointer_up()
}

pub fn touch(tab: BrowserTab, at: Vec2, finger: Int) {
  (x, y) = pixel_of(tab, at)
  tab.finger_down(css("canvas"), x, y, finger: finger)
}

pub fn slide(tab: BrowserTab, to: Vec2, finger: Int) {
  (x, y) = pixel_of(tab, to)
  tab.finger_move(css("canvas"), x, y, finger: finger)
}

// Moves the cursor with the arrow keys.
pub fn walk(tab: BrowserTab, from: Spot, to: Spot) {
  for _ in 0..(to.x - from.x).abs() {
    tab.press(if to.x > from.x { "right" } else { "left" })
  }

  for _ in 0..(to.y - from.y).abs() {
    tab.press(if to.y > from.y { "down" } else { "up" })
  }
}

// A place's label. The sinkholes count from 0, and the springs come after them.
pub fn nth_label(place: Int) -> Text { css(".label:nth-of-type({place + 1})") }
