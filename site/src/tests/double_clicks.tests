// Tests that a double click or tap counts once: first where it closes or opens a dialog, and then
// where it uses a tool.
import shading { vec2 }
import test_tabs { BrowserTab, css, open_tab, wait }
import ../rules/geology
import ../rules/levels { Level }
import ./helpers/caves { bracken, bracken_cave, first_cave, otter, willow }
import ./helpers/looking { is_spring_chosen, marks, pinned }
import ./helpers/playing { end_round, label, nth_label, open_meadow, open_phone }
import ./helpers/pointing { Hand, click_at, drag_through, middle, pixel_of }

with test_tabs

test "a double click on a dialog's button doesn't bore a hole behind it" {
  set_time_limit(5m)
  (width, height, opener, closer) = each(
    (1280, 800, "Turn the ground transparent", "Cancel"),
    (1920, 1000, "Meadows", "Back to the meadow"),
  )
  tab = open_meadow(bracken)
  tab.resize(width, height)
  for name in ["Drill ×4", opener] { tab.click(name) }
  tab.double_click(closer)
  expect tab.count(css("dialog")) == 0 and tab.is_visible("Drill ×4")
}

test "a double click outside the list pours nothing, and a click elsewhere at once does" {
  set_time_limit(5m)
  tab = open_meadow(bracken)
  tab.resize(1280, 800)
  tab.point_at(css("canvas"), 141.0, 172.0)
  tab.press_in("Meadows", "enter")
  for _ in 0..2 {
    tab.pointer_down()
    tab.pointer_up()
  }

  expect tab.count(css("dialog")) == 0 and tab.texts(css(".poured")) == []
  click_at(tab, middle(bracken_cave().sinkholes[4]))
  expect tab.texts(css(".poured")) == ["Green into E"]
}

// Presses whatever is at this place in the window.
fn press_window(tab: BrowserTab, hand: Hand, x: F64, y: F64) {
  topmost = if tab.is_visible(css("dialog")) { "dialog" } else { "html" }
  box = tab.bounding_box(css(topmost))
  hand.press(tab, (x - box.x, y - box.y), element: topmost)
}

// The buttons that lead to each dialog, in a round that has begun.
const dialogs: List<List<Text>> = [
  ["Meadows"],
  ["Meadows", "Owl Moor"],
  ["How to play"],
  ["Turn the ground transparent"],
]

fn open_dialog(tab: BrowserTab, buttons: [Text]) {
  tab.visit(bracken)
  tab.press_in(label("A"), "enter")
  tab.press("b")
  for name in buttons { tab.press_in(name, "enter") }

  // The help is longer than the window.
  tab.scroll_by(css("dialog"), 0.0, 5000.0)
}

test "however a dialog is closed, a second press there changes nothing" {
  set_time_limit(10m)
  (tab, hand, buttons) = (open_tab("/"), each(Hand.all), each(dialogs))
  open_dialog(tab, buttons)
  inside = tab.bounding_boxes(css("dialog button"))
  outside = (215.0, 250.0)
  for (x, y) in inside.map(box => (box.x + box.width * 0.75, box.y + box.height * 0.8))
      + [outside] {
    open_dialog(tab, buttons)
    press_window(tab, hand, x, y)
    once = tab.screen()
    for (pause, slip) in [(0ms, 0.0), (800ms, 15.0)] {
      wait(pause)
      press_window(tab, hand, x - slip, y - slip)
      expect tab.screen() == once
    }
  }
}

test "a double click on any row leaves the question open, and the round as it was" {
  set_time_limit(5m)
  tab = open_tab(bracken)
  tab.press_in(label("A"), "enter")
  for level in Level.all {
    tab.click("Meadows")
    tab.double_click(level.title)
    expect tab.is_visible("Go to {level.title}?")
    tab.press("escape")
    expect tab.texts(css(".poured")) == ["Green into A"]
  }
}

test "a second press doesn't give the answer that appears under it, and a later one does" {
  set_time_limit(5m)
  (tab, hand, answer) = (open_tab("/"), each(Hand.all), each("Cancel", "Leave the round"))
  open_dialog(tab, ["Meadows", "Bracken Side"])
  box = tab.bounding_box(answer)
  open_dialog(tab, ["Meadows"])
  for pause in [800ms, 300ms] {
    press_window(tab, hand, box.x + 9.0, box.y + 9.0)
    expect tab.is_visible("Go to Bracken Side?") and tab.is_focused("Cancel")
    wait(pause)
  }

  press_window(tab, hand, box.x + 9.0, box.y + 9.0)
  expect tab.count(css("dialog")) == 0 and tab.is_visible("Green into A") == (answer == "Cancel")
}

test "a double click on Meadows doesn't choose the one that appears under it" {
  tab = open_tab("/?seed=7")
  tab.resize(390, 800)
  tab.press_in(label("A"), "enter")
  button = tab.bounding_box("Meadows")
  tab.double_click("Meadows")
  expect tab.bounding_boxes(css(".choice")).any(box => box.overlaps(button))
  expect tab.texts(css(".poured")) == ["Green into A"]
}

test "a double click on a meadow doesn't pour a bottle there, and a later click does" {
  set_time_limit(5m)
  tab = open_meadow("/?seed=7")
  sinkhole = middle(geology.invent(:cowslip, 7).sinkholes[1])
  (x, y) = pixel_of(tab, sinkhole + vec2(0, 4))
  tab.click("Meadows")
  row = tab.bounding_box("Cowslip Meadow")
  tab.point_at("Cowslip Meadow", x - row.x, y - row.y)
  tab.double_click("Cowslip Meadow")
  expect tab.count(css("dialog")) == 0 and tab.texts(css(".poured")) == []

  wait(1100ms)
  click_at(tab, sinkhole + vec2(0, 4))
  expect tab.texts(css(".poured")) == ["Green into B"]
}

test "a double click with the last dam doesn't pour a bottle" {
  tab = open_tab("/?seed=1")
  tab.click("Dam ×1")
  for _ in 0..2 { click_at(tab, middle(first_cave().sinkholes[1])) }
  expect tab.is_visible("B 10 → 5 L/s") and tab.texts(css(".poured")) == []
}

test "a double click with the last test hole doesn't pour a bottle" {
  tab = open_tab("/?seed=1")
  tab.click("Drill ×3")
  for at in [vec2(20, 28), vec2(35, 28)] { click_at(tab, at) }
  for _ in 0..2 {
    click_at(tab, middle(first_cave().sinkholes[1]) + vec2(0, 4.8))
  }

  expect tab.is_disabled("Drill ×0") and tab.texts(css(".poured")) == []
}

test "a double click pours one bottle even in a hurry, and a later click pours another" {
  set_time_limit(5m)
  (tab, sinkhole) = (open_meadow(), middle(first_cave().sinkholes[1]))
  tab.click("Hurry")
  click_at(tab, sinkhole)
  wait(400ms)
  click_at(tab, sinkhole + vec2(1, 1))
  expect tab.texts(css(".poured")) == ["Green into B"]

  wait(1s)
  click_at(tab, sinkhole)
  expect tab.texts(css(".poured")) == ["Green into B", "Pink into B"]
}

test "a double click that ends a line doesn't spoil the next one" {
  (tab, cave) = (open_tab("/?seed=1"), first_cave())
  tab.click("Pool")
  for spot in [cave.sinkholes[0], cave.springs[0], cave.springs[0]] { click_at(tab, middle(spot)) }
  drag_through(tab, [middle(cave.sinkholes[1]), middle(cave.springs[2])])
  expect marks(tab) == ["A to Willow", "B to Mill"]
}

test "a double click doesn't waste a bottle, or skip the replay" {
  tab = open_tab("/?seed=1")
  for _ in 0..2 { tab.press_in("A 10 L/s", "enter") }
  expect tab.texts(css(".poured")) == ["Green into A"]

  end_round(tab, by: :mouse)
  expect tab.is_disabled("On to The Long Hayfield")
}

test "a double click beside a spring only chooses it, and one on the place only pins it" {
  tab = open_tab(bracken)
  tab.click("Junction")
  for _ in 0..2 { click_at(tab, middle(otter) + vec2(4.5, 0)) }
  expect is_spring_chosen(tab, "Otter") and pinned(tab) == []
  for _ in 0..2 { click_at(tab, middle(willow) + vec2(4.5, 0)) }
  expect not is_spring_chosen(tab, "Willow")
    and pinned(tab) == ["Otter's junction", "column 15, row 33"]
}

test "a double tap pours one bottle, however long the first finger rested" {
  set_time_limit(5m)
  tab = open_phone("/?seed=7", 390, 664)
  tab.finger_down(css("canvas"), 205.0, 113.0)
  wait(3s)
  tab.finger_up()
  wait(200ms)
  Hand.finger.press(tab, (205.0, 113.0))
  expect tab.texts(css(".poured")) == ["Green into B"]
}

// The player may press a tool's key, and then chooses one of the first meadow's six places.
table ToolKey | key: Str {
  green       | "1"
  pink        | "2"
  dam         | "d"
  drill       | "b"
  pool        | "p"
}

type Place = Int where 1 <= it <= 6
type Turns = List<(ToolKey?, Place)> where it.size <= 8

fn page_after(turns: Turns, presses: Int) -> List<Text> {
  tab = open_tab("/?seed=1")
  for (tool, place) in turns {
    if tool is some(chosen) { tab.press(chosen.key) }
    for _ in 0..presses {
      tab.press_in(nth_label(place - 1), "enter")
      wait(300ms)
    }

    wait(2s)
  }

  shown = tab.texts(css(".label, .hint, .tool, .poured, .marked"))
  tab.close()
  shown
}

test "with any tool, a double press does just what a single one does" (turns: Turns) {
  set_time_limit(20m)
  expect page_after(turns, 2) == page_after(turns, 1)
}
