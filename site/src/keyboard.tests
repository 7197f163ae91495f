// Tests that the keyboard can do all that the pointer can.
import test_tabs { BrowserTab, css, open_tab }
import ./playing { first_cave }
import ./rules/grid { Spot }

with test_tabs

fn walk(tab: BrowserTab, from: Spot, to: Spot) {
  for _ in 0..(to.x - from.x).abs() {
    tab.press(if to.x > from.x { "right" } else { "left" })
  }

  for _ in 0..(to.y - from.y).abs() {
    tab.press(if to.y > from.y { "down" } else { "up" })
  }
}

test "the keyboard can bore a test hole" {
  tab = open_tab("/?seed=1")
  tab.press("b")
  tab.focus("B 10 L/s")
  walk(tab, first_cave().sinkholes[1], Spot { x: 39, y: 21 })
  tab.press("enter")
  expect tab.texts(css("[aria-label=Earthworks] button")) == ["Dam ×1", "Drill ×2"]
}

test "the keyboard can draw a channel's course" {
  (tab, way) = (open_tab("/?seed=1"), first_cave().channels[2])
  tab.press("o")
  tab.press_in("C 12 L/s", "enter")
  for k in 1..way.cells.size { walk(tab, way.cells[k - 1].spot, way.cells[k].spot) }
  tab.press("enter")
  for button in ["Turn the ground transparent", "End it"] { tab.press_in(button, "enter") }
  expect tab.texts(css(".score")) == ["200 of 600"]
}
