// Tests of fingers: only a tap uses a tool, a swipe scrolls, and a pencil ignores a second finger.
import random { Rng }
import shading { vec2 }
import test_tabs { BrowserTab, css, open_tab, wait }
import ../rules/geology
import ./helpers/caves { bracken, first_cave }
import ./helpers/looking { color_at, is_pink_dye, look, marks }
import ./helpers/playing { end_round, label, open_phone }
import ./helpers/pointing { cell, click_at, middle, pixel_of, slide, touch }

with test_tabs

fn meadow() -> Text { css("canvas") }
fn has_scrolled(tab: BrowserTab) -> Bool { tab.bounding_box(meadow()).y < 0.0 }

fn swipe(tab: BrowserTab, from: (F64, F64), to: (F64, F64)) {
  tab.finger_down(meadow(), from.0, from.1)
  tab.finger_move(meadow(), to.0, to.1)
  tab.finger_up()
}

test "a swipe up from a sinkhole's label scrolls the page, and pours nothing" {
  set_time_limit(5m)
  tab = open_phone("/?seed=7", 390, 664)
  swipe(tab, (205.0, 113.0), (205.0, 5.0))
  expect tab.texts(css(".poured")) == [] and has_scrolled(tab)
}

test "neither a swipe nor a pinch bores a hole" {
  set_time_limit(5m)
  tab = open_phone("/?seed=7", 390, 664)
  tab.tap("Drill ×3")
  if each(true, false) {
    swipe(tab, (195.0, 160.0), (195.0, 40.0))
  } else {
    for finger, x in [120.0, 160.0] { tab.finger_down(meadow(), x, 170.0, finger: finger + 1) }
    for finger, x in [80.0, 200.0] { tab.finger_move(meadow(), x, 170.0, finger: finger + 1) }
    for finger in [1, 2] { tab.finger_up(finger: finger) }
  }

  expect tab.is_visible("Drill ×3")
}

test "a tap that slides a little still pours, and a pencil draws without scrolling" {
  set_time_limit(5m)
  tab = open_phone("/?seed=7", 390, 664)
  swipe(tab, (205.0, 113.0), (211.0, 113.0))
  expect tab.texts(css(".poured")) == ["Green into B"]

  tab.tap("Passage")
  cave = geology.invent(:cowslip, 7)
  swipe(tab, pixel_of(tab, middle(cave.springs[0])), pixel_of(tab, middle(cave.sinkholes[0])))
  expect marks(tab) == ["A to Willow"] and not has_scrolled(tab)
}

test "a touch that began with one tool doesn't use another" {
  tab = open_tab("/?seed=7")
  tab.resize(390, 664)
  tab.finger_down(meadow(), 205.0, 113.0)
  tab.press("d")
  tab.finger_up()
  expect tab.is_visible("Dam ×1") and tab.texts(css(".poured")) == []
}

// The ways in which a touch can fail to be a tap.
type Slip = strays | strays_and_returns | joined(by: Other, is_lifted_first: Bool) | interrupted

// Where a second finger comes down, or was already resting.
type Other = on_meadow | on_hint | resting_on_meadow | resting_on_hint

fn every_slip() -> List<Slip> {
  var slips: List<Slip> = [:strays, :strays, :strays, :strays_and_returns, :interrupted]
  for other in Other.all { slips += [:joined(other, true), :joined(other, false)] }
  slips
}

fn slide_from(tab: BrowserTab, start: (F64, F64), pixels: F64, edit rng: Rng) {
  angle = rng.float() * 6.283
  tab.finger_move(meadow(), start.0 + pixels * angle.cos(), start.1 + pixels * angle.sin())
}

fn Slip.make(self, tab: BrowserTab, start: (F64, F64), edit rng: Rng) {
  if self is :joined(:resting_on_meadow, _) { tab.finger_down(meadow(), 20.0, 20.0, finger: 2) }
  if self is :joined(:resting_on_hint, _) { tab.finger_down(css(".hint"), 9.0, 9.0, finger: 2) }
  tab.finger_down(meadow(), start.0, start.1)
  if self is :joined(:on_meadow, _) { tab.finger_down(meadow(), 20.0, 20.0, finger: 2) }
  if self is :joined(:on_hint, _) { tab.finger_down(css(".hint"), 9.0, 9.0, finger: 2) }
  match self {
    :strays | :strays_and_returns => {
      slide_from(tab, start, 15.1 + rng.float().pow(3.0) * 60.0, edit rng)
      if self == :strays_and_returns { tab.finger_move(meadow(), start.0, start.1) }
      tab.finger_up()
    }
    :joined(_, is_lifted_first) => for finger in (if is_lifted_first { [2, 1] } else { [1, 2] }) {
      tab.finger_up(finger: finger)
    }
    :interrupted => tab.cancel_touch()
  }

  if has_scrolled(tab) { tab.scroll_by(css(".hint"), 0.0, -500.0) }
}

// Each is a tool's key, and a cell where that tool does something in the cave of `take_up`.
table Use | key: Str | column: Int | row: Int {
  pour    | "2"      | 28          | 11
  dam     | "d"      | 28          | 11
  bore    | "b"      | 22          | 16
  choose  | "j"      | 23          | 32
  pin     | "j"      | 22          | 16
}

fn Use.take_up(self, tab: BrowserTab) {
  tab.visit(bracken)
  tab.press(@key)
  if self == :pin { tab.press_in(label("Otter"), "enter") }
}

// All that the page says, and where it has put the gauges, the holes and the pins.
fn state_of(tab: BrowserTab) -> Text {
  "{tab.screen()} {tab.bounding_boxes(css(".map > *")).map(box => "{box.x} {box.y}").join(", ")}"
}

test "with any tool but a pencil, a tap does what a click would where it began, and no other touch does anything" {
  set_time_limit(10m)
  (tab, use) = (open_tab("/"), each(Use.all))
  var rng = random.new(Int(use))
  tab.resize(390, 664)
  use.take_up(tab)
  (before, at) = (state_of(tab), middle(cell(use.column, use.row)))
  click_at(tab, at)
  (clicked, start) = (state_of(tab), pixel_of(tab, at))
  expect clicked != before

  use.take_up(tab)
  for slip in every_slip() {
    slip.make(tab, start, edit rng)
    expect state_of(tab) == before
  }

  tab.finger_down(meadow(), start.0, start.1)
  for _ in 0..3 { slide_from(tab, start, 8.0, edit rng) }
  tab.finger_up()
  expect state_of(tab) == clicked
}

// The replay doesn't pour into B by itself for four seconds.
test "in the replay too, only a tap pours and a swipe scrolls, even if a pencil was in hand" {
  set_time_limit(10m)
  (tab, sinkhole) =
    (open_phone("/?seed=7", 390, 664), middle(geology.invent(:cowslip, 7).sinkholes[1]))
  var rng = random.new(7)
  tab.press("p")
  end_round(tab)
  (start, in_the_bottle) = (pixel_of(tab, sinkhole), sinkhole + vec2(2.4, -2.2))
  for slip in every_slip() { slip.make(tab, start, edit rng) }
  wait(400ms)
  look(tab)
  expect not is_pink_dye(color_at(tab, in_the_bottle))

  swipe(tab, start, (start.0 + 8.0, start.1))
  wait(400ms)
  look(tab)
  expect is_pink_dye(color_at(tab, in_the_bottle))

  swipe(tab, start, (start.0, 5.0))
  expect has_scrolled(tab)
}

test "a tap strays at most 12 pixels, and pours as it lifts" {
  set_time_limit(5m)
  tab = open_phone("/?seed=7", 390, 664)
  swipe(tab, (205.0, 113.0), (218.0, 113.0))
  expect tab.texts(css(".poured")) == []
  swipe(tab, (205.0, 113.0), (216.0, 113.0))
  expect tab.texts(css(".poured")) == ["Green into B"]

  wait(2s)
  tab.finger_down(meadow(), 205.0, 113.0)
  wait(3s)
  expect tab.texts(css(".poured")) == ["Green into B"]
  tab.finger_up()
  expect tab.texts(css(".poured")) == ["Green into B", "Pink into B"]
}

test "a second finger on another spring doesn't end the line there" {
  (tab, cave) = (open_tab("/?seed=1"), first_cave())
  tab.click("Pool")
  touch(tab, middle(cave.sinkholes[0]), 1)
  touch(tab, middle(cave.springs[2]), 2)
  tab.finger_up(finger: 2)
  slide(tab, middle(cave.springs[0]), 1)
  tab.finger_up(finger: 1)
  expect marks(tab) == ["A to Willow"]
}

test "whatever another finger does meanwhile, a true line gets every point" {
  set_time_limit(5m)
  (tab, cave) = (open_tab("/?seed=1"), first_cave())
  stray = each(middle(cave.sinkholes[0]), middle(cave.springs[0]), vec2(3, 14))
  is_lifted_early = each(true, false)
  course = cave.channels[2].cells.chunks(3).map(part => middle(part[0].spot))

  tab.click("Passage")
  touch(tab, course[0], 1)
  touch(tab, stray, 2)
  slide(tab, stray + vec2(1, 1), 2)
  if is_lifted_early { tab.finger_up(finger: 2) }
  for at in course { slide(tab, at, 1) }
  tab.finger_up(finger: 1)
  if not is_lifted_early { tab.finger_up(finger: 2) }

  end_round(tab, by: :mouse)
  expect tab.texts(css(".score")) == ["200 of 600"]
}
