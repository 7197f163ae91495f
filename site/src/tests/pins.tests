// Tests of the Junction tool, and of what its pins score.
import shading { vec2 }
import test_tabs { BrowserTab, css, open_tab }
import ../rules/grid { Spot }
import ./helpers/caves { bracken, bracken_cave, otter, otters_junction, willow }
import ./helpers/looking { is_spring_chosen, pinned, verdicts }
import ./helpers/playing { end_round, label, open_meadow, walk }
import ./helpers/pointing { click_at, middle, pixel_of, tap_at }

with test_tabs

test "the helpers have the true places of Willow, Otter and its junction" {
  cave = bracken_cave()
  expect cave.springs[..2] == [willow, otter]
  expect cave.junctions.map(it => (it.spring, it.spot)) == [(1, otters_junction)]
}

fn north(cells: Int) -> Spot { Spot { ..otters_junction, y: otters_junction.y - cells } }

fn with_the_tool() -> BrowserTab {
  tab = open_tab(bracken)
  tab.click("Junction")
  tab
}

// The score, and then the results that come after the six channels'.
fn results_for(clicks: [Spot]) -> List<Text> {
  tab = with_the_tool()
  for spot in clicks { click_at(tab, middle(spot)) }
  expect not tab.has_text(css("main"), "1350")
  end_round(tab)
  results = tab.texts(css(".score")) + verdicts(tab)[6..]
  tab.close()
  results
}

test "a pin is scored by its spring and its place, and a false one costs 100" {
  set_time_limit(5m)
  found = "Otter's junction: found, within three cells: 150"
  false_pin = "Willow's junction: a false pin, as there's no such junction: -100"
  expect results_for([otter, north(3)]) == ["150 of 1350", found]
  expect results_for([otter, north(4)])
    == ["100 of 1350", "Otter's junction: found, but more than three cells off: 100"]
  expect results_for([otter, north(3), willow, north(3)]) == ["50 of 1350", found, false_pin]
  expect results_for([willow, north(3)])
    == ["0 of 1350", "Otter's junction: a junction, which you missed: 0", false_pin]
}

fn pin_by_keys(tab: BrowserTab, name: Str, spring: Spot, spot: Spot) {
  tab.press_in(label(name), "enter")
  walk(tab, spring, spot)
  tab.press("enter")
}

test "the keyboard can put in a pin, move it and erase it, until the ground is transparent" {
  set_time_limit(5m)
  tab = open_tab(bracken)
  tab.press("j")
  for spot in [north(4), otters_junction] { pin_by_keys(tab, "Otter", otter, spot) }
  expect pinned(tab) == ["Otter's junction", "column 28, row 21"]

  pin_by_keys(tab, "Willow", willow, Spot { x: 9, y: 20 })
  expect tab.texts(css(".junction-pin")) == ["Otter", "Willow"]
    and tab.is_visible("2 junctions pinned")
  tab.press_in("Erase Willow's junction", "enter")

  // A spring that's chosen as the round ends can't be pinned afterward.
  tab.press_in(label("Otter"), "enter")
  end_round(tab)
  expect tab.texts(css(".score")) == ["150 of 1350"]
  place = tab.bounding_box(css(".junction-pin"))
  (x, y) = pixel_of(tab, middle(otters_junction))
  canvas = tab.bounding_box(css("canvas"))
  expect (place.x + place.width / 2.0 - canvas.x - x).abs() < 1.0
    and (place.y + place.height - canvas.y - y).abs() < 1.0

  for spot in [north(9), otter, north(9)] { click_at(tab, middle(spot)) }
  for key in ["j", "escape", "delete", "backspace", "ctrl+z"] { tab.press(key) }
  pin_by_keys(tab, "Otter", otter, north(9))
  expect tab.is_disabled("Junction") and not tab.is_visible("Erase Otter's junction")
  expect tab.bounding_box(css(".junction-pin")) == place
  expect tab.texts(css(".score")) == ["150 of 1350"]
}

test "a finger can put in a pin, on a phone" {
  set_time_limit(5m)
  tab = open_meadow(bracken)
  tab.resize(each(320, 390), 800)
  tab.tap("Junction")
  for spot in [otter, otters_junction] { tap_at(tab, middle(spot)) }
  expect pinned(tab) == ["Otter's junction", "column 28, row 21"]
  expect not tab.overflows_horizontally(css("html"))
}

test "a spring's ring or label always chooses it, even just after a pin beside it" {
  tab = with_the_tool()
  click_at(tab, middle(willow))
  click_at(tab, middle(otter) - vec2(0, 3.4))
  expect is_spring_chosen(tab, "Otter") and pinned(tab) == []

  for east in [F32(4), 2] { click_at(tab, middle(otter) + vec2(east, 0)) }
  expect is_spring_chosen(tab, "Otter") and pinned(tab) == ["Otter's junction", "column 27, row 32"]

  // A sinkhole's ring is just another place.
  click_at(tab, vec2(27.5, 10.5))
  expect not is_spring_chosen(tab, "Otter")
    and pinned(tab) == ["Otter's junction", "column 28, row 11"]
}

test "Escape or another tool drops the chosen spring" {
  tab = with_the_tool()
  click_at(tab, middle(otter))
  expect is_spring_chosen(tab, "Otter")
  for key in [each("escape", "p", "b"), "j"] { tab.press(key) }
  click_at(tab, middle(north(4)))
  expect pinned(tab) == []
    and tab.is_visible("Click a spring first, and then where its channels meet.")
}

test "the first two meadows have no Junction tool, and J does nothing there" {
  (meadow, has_tool) = each(("cowslip", false), ("hay", false), ("bracken", true))
  tab = open_tab("/?seed=7&meadow={meadow}")
  before = tab.screen()
  tab.press("j")
  expect tab.is_visible("Junction") == has_tool and (tab.screen() != before) == has_tool
}

test "a pin and a hole's number can be seen at the meadow's very top, on a phone" {
  tab = with_the_tool()
  tab.resize(390, 800)
  for spot in [otter, Spot { x: 4, y: 0 }] { click_at(tab, middle(spot)) }
  tab.press("b")
  click_at(tab, vec2(0.5, 0.5))

  meadow = tab.bounding_box(css("canvas"))
  boxes = tab.bounding_boxes(css(".junction-pin, .hole-number"))
  expect boxes.size == 2 and boxes.all(box => box.x >= meadow.x and box.y >= meadow.y)
}
