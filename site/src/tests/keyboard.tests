// Tests that the keyboard can do all that the pointer can.
import test_tabs { css, open_tab }
import ../rules/geology
import ../rules/grid { Spot }
import ../rules/sketch { draw_to }
import ./helpers/caves { first_cave }
import ./helpers/playing { end_round, nth_label, use_on, walk }

with test_tabs

test "the keyboard can bore a test hole" {
  tab = open_tab("/?seed=1")
  tab.press("b")
  tab.focus("B 10 L/s")
  walk(tab, first_cave().sinkholes[1], Spot { x: 39, y: 21 })
  tab.press("enter")
  expect tab.texts(css("[aria-label=Earthworks] button")) == ["Dam ×1", "Drill ×2"]
}

test "the keyboard can draw a channel's course" {
  (tab, way) = (open_tab("/?seed=1"), first_cave().channels[2])
  use_on(tab, "o", "C 12 L/s")
  for k in 1..way.cells.size { walk(tab, way.cells[k - 1].spot, way.cells[k].spot) }
  tab.press("enter")
  end_round(tab)
  expect tab.texts(css(".score")) == ["200 of 600"]
}

test "the keyboard alone can earn a perfect score in any first meadow" (seed: Int) {
  set_time_limit(20m)
  tab = open_tab("/?seed={seed}")
  for way in geology.invent(:cowslip, seed).channels {
    var route = List<Spot>()
    for cell in way.cells { draw_to(edit route, cell.spot) }

    use_on(tab, way.kind.label.first_bytes(1), nth_label(way.link.sinkhole))
    for k in 1..route.size { walk(tab, route[k - 1], route[k]) }
    tab.press("enter")
  }

  expect tab.count(css(".marked")) == 3
  tab.press_in("Turn the ground transparent", "enter")
  expect tab.texts(css(".score")) == ["600 of 600"]
}

test "the cursor stops at the meadow's edge, and leaves the browser its own keys" {
  tab = open_tab("/?seed=1")
  tab.press_in("A 10 L/s", "ctrl+down")
  expect tab.is_focused("A 10 L/s")

  walk(tab, Spot { x: 55, y: 39 }, Spot { x: 0, y: 0 })
  tab.press("down")
  expect tab.is_focused("Column 1, row 2")
}
