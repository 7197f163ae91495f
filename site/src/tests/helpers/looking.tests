// Helpers that read the page, and look at its picture.
import shading { Vec2 }
import test_tabs { BrowserTab, TestColor, css, wait }
import ../../rules/grid { Spot }
import ./pointing { middle, pixel_of }

pub fn heading(tab: BrowserTab) -> Text { tab.texts(css("hgroup p")).join("") }
pub fn gauges(tab: BrowserTab) -> Text { tab.texts(css(".label")).join(", ").replace(" L/s", "") }
pub fn marks(tab: BrowserTab) -> List<Text> { tab.texts(css(".marked")) }
pub fn pinned(tab: BrowserTab) -> List<Text> { tab.texts(css(".pinned")) }

pub fn verdicts(tab: BrowserTab) -> List<Text> {
  tab.texts(css(".verdict")).chunks(3).map(row => row.join(": "))
}

// The sum of what the notebook says is underground and has come out, of one bottle.
pub fn percent_accounted_for(tab: BrowserTab, dye: Str) -> Int {
  words = tab.texts(css(".trace.dye-{dye} :is(.underground, figcaption)")).join(" ")
  words.split(' ').list().filter_map(word => word.strip_suffix("%")?.to_int()).sum()
}

pub fn is_line_under_way(tab: BrowserTab) -> Bool {
  tab.is_visible("End the line in one of the rings.")
}

pub fn is_spring_chosen(tab: BrowserTab, name: Str) -> Bool {
  tab.is_visible("Now click the place where {name}'s channels meet.")
}

pub fn is_in_sight(tab: BrowserTab, target: Str, width: Int, height: Int) -> Bool {
  box = tab.bounding_box(target)
  box.x >= 0.0
    and box.y >= 0.0
    and box.x + box.width <= F64(width)
    and box.y + box.height <= F64(height)
}

// Draws the picture, for `color_at` to read.
pub fn look(tab: BrowserTab) {
  tab.set_gpu_drawing(true)
  wait(200ms)
  tab.set_gpu_drawing(false)
}

pub fn color_at(tab: BrowserTab, at: Vec2) -> TestColor {
  (x, y) = pixel_of(tab, at)
  tab.color_at(css("canvas"), x, y)
}

pub fn brightness(color: TestColor) -> Int { (color.r + color.g + color.b) / 3 }
pub fn is_grass(color: TestColor) -> Bool { color.r < color.g < 200 and color.g > color.b + 20 }

pub fn is_clear_water(color: TestColor) -> Bool {
  color.b >= color.g > color.r + 10 and color.b > 80
}

pub fn is_green_dye(color: TestColor) -> Bool {
  color.g > max(color.r, color.b) + 60 and color.g > 170
}

pub fn is_pink_dye(color: TestColor) -> Bool { color.r > color.b > color.g + 30 }

// Whether there's a white dash on the circle three cells from a place.
pub fn has_ring(tab: BrowserTab, center: Spot) -> Bool {
  List
    .filled_by(10, k => color_at(tab, middle(center) + shading.direction(F32(k) * 0.07) * 3))
    .any(color => min(color.r, min(color.g, color.b)) > 170)
}
