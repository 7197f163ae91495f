// Helpers that move the mouse and the fingers. A place is in cells, as the picture measures them.
import shading { Vec2, vec2 }
import test_tabs { BrowserTab, css }
import ../../rules/grid { Spot }

// Columns and rows count from 1, as the cursor names them.
pub fn cell(column: Int, row: Int) -> Spot { Spot { x: column - 1, y: row - 1 } }

pub fn middle(spot: Spot) -> Vec2 { vec2(F32(spot.x) + 0.5, F32(spot.y) + 0.5) }

// This is worked out afresh, so that a mistake in the page's own camera shows.
pub fn pixel_of(tab: BrowserTab, at: Vec2) -> (F64, F64) {
  box = tab.bounding_box(css("canvas"))
  scale = min(box.width / 56.0, box.height / 40.0)
  (box.width / 2.0 + (F64(at.x) - 28.0) * scale, box.height / 2.0 + (F64(at.y) - 20.0) * scale)
}

pub type Hand = mouse | finger

// Clicks or taps this many pixels from an element's top left. The meadow is at the window's top
// left, so its pixels are the window's until the page scrolls.
pub fn Hand.press(self, tab: BrowserTab, pixel: (F64, F64), element: Str = "canvas") {
  match self {
    :mouse => {
      tab.point_at(css(element), pixel.0, pixel.1)
      tab.pointer_down()
      tab.pointer_up()
    }
    :finger => {
      tab.finger_down(css(element), pixel.0, pixel.1)
      tab.finger_up()
    }
  }
}

pub fn click_at(tab: BrowserTab, at: Vec2) { Hand.mouse.press(tab, pixel_of(tab, at)) }
pub fn tap_at(tab: BrowserTab, at: Vec2) { Hand.finger.press(tab, pixel_of(tab, at)) }

pub fn point_at(tab: BrowserTab, at: Vec2) {
  (x, y) = pixel_of(tab, at)
  tab.point_at(css("canvas"), x, y)
}

pub fn drag_through(tab: BrowserTab, places: [Vec2]) {
  for k, at in places {
    point_at(tab, at)
    if k == 0 { tab.pointer_down() }
  }

  tab.pointer_up()
}

pub fn touch(tab: BrowserTab, at: Vec2, finger: Int) {
  (x, y) = pixel_of(tab, at)
  tab.finger_down(css("canvas"), x, y, finger: finger)
}

pub fn slide(tab: BrowserTab, to: Vec2, finger: Int) {
  (x, y) = pixel_of(tab, to)
  tab.finger_move(css("canvas"), x, y, finger: finger)
}

// Where a label is drawn, in cells. `pixel` is the width of one pixel.
pub data LabelBox { center: Vec2, half: Vec2, pixel: F32 }

pub fn boxes_of(tab: BrowserTab, labels: Str) -> List<LabelBox> {
  map = tab.bounding_box(css(".map"))
  pixel = F32(56.0 / map.width)
  tab.bounding_boxes(labels).map(box => {
    half = vec2(F32(box.width), F32(box.height)) * pixel / 2
    LabelBox { center: vec2(F32(box.x - map.x), F32(box.y - map.y)) * pixel + half, half, pixel }
  })
}

pub fn box_of(tab: BrowserTab, label: Str) -> LabelBox {
  [box] = boxes_of(tab, label) else panic("there should be just one such label")
  box
}

// How far a place is beyond the label's edge. It's negative on the label.
pub fn LabelBox.gap_to(self, at: Vec2) -> F32 {
  max((at.x - @center.x).abs() - @half.x, (at.y - @center.y).abs() - @half.y)
}

// A place that's just inside a corner. They count from 0 at the top left to 3 at the bottom right.
pub fn LabelBox.corner(self, number: Int) -> Vec2 {
  (x, y) = (@half.x - 1.5 * @pixel, @half.y - 1.5 * @pixel)
  @center + vec2(if number % 2 == 0 { -x } else { x }, if number < 2 { -y } else { y })
}
