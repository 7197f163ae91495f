// Tests of the shortcuts, and that the keyboard can do all that the pointer can.
import test_tabs { BrowserTab, css, open_tab, wait }
import ../rules/geology
import ../rules/grid { Spot }
import ../rules/sketch { draw_to }
import ./helpers/caves { bracken_cave, first_cave, otters_junction }
import ./helpers/looking { gauges, heading, is_line_under_way }
import ./helpers/playing { end_round, label, nth_label, open_meadow, use_on, walk }

with test_tabs

test "the keyboard can bore a test hole" {
  tab = open_tab("/?seed=1")
  tab.press("b")
  tab.focus("B 10 L/s")
  walk(tab, first_cave().sinkholes[1], Spot { x: 39, y: 21 })
  tab.press("enter")
  expect tab.texts(css("[aria-label=Earthworks] button")) == ["Dam ×1", "Drill ×2"]
}

test "the keyboard can draw a channel's course" {
  (tab, way) = (open_tab("/?seed=1"), first_cave().channels[2])
  use_on(tab, "o", "C 12 L/s")
  for k in 1..way.cells.size { walk(tab, way.cells[k - 1].spot, way.cells[k].spot) }
  tab.press("enter")
  end_round(tab)
  expect tab.texts(css(".score")) == ["200 of 600"]
}

test "the keyboard alone can earn a perfect score in any first meadow" (seed: Int) {
  set_time_limit(20m)
  tab = open_tab("/?seed={seed}")
  for way in geology.invent(:cowslip, seed).channels {
    var route = List<Spot>()
    for cell in way.cells { draw_to(edit route, cell.spot) }

    use_on(tab, way.kind.label.first_bytes(1), nth_label(way.link.sinkhole))
    for k in 1..route.size { walk(tab, route[k - 1], route[k]) }
    tab.press("enter")
  }

  expect tab.count(css(".marked")) == 3
  tab.press_in("Turn the ground transparent", "enter")
  expect tab.texts(css(".score")) == ["600 of 600"]
}

test "the cursor stops at the meadow's edge, and leaves the browser its own keys" {
  tab = open_tab("/?seed=1")
  tab.press_in("A 10 L/s", "ctrl+down")
  expect tab.is_focused("A 10 L/s")

  walk(tab, Spot { x: 55, y: 39 }, Spot { x: 0, y: 0 })
  tab.press("down")
  expect tab.is_focused("Column 1, row 2")
}

test "the keyboard can pour a bottle and mark a connection" {
  set_time_limit(5m)
  tab = open_meadow()
  tab.press_in("B 10 L/s", "enter")
  tab.click("Pool")
  tab.press_in("B 10 L/s", "enter")
  tab.press_in("Mill 10 L/s", "enter")
  expect tab.texts(css(".poured, .marked")) == ["Green into B", "B to Mill"]
  expect tab.value("Kind of B to Mill") == "pool"
}

test "shortcuts pick up tools, and the page says what each one does" {
  tab = open_tab("/?seed=1")
  expect tab.is_visible("Click a sinkhole to pour in the green dye, then watch the springs.")
  tab.press("d")

  // There's no fourth bottle in the first meadow.
  tab.press("4")
  expect tab.is_visible("Dam a stream to halve its flow, and see which springs fall.")

  use_on(tab, "g", "A 10 L/s")
  expect is_line_under_way(tab)
  tab.press("escape")
  expect not is_line_under_way(tab)

  tab.click("How to play")
  expect tab.has_text(css("dialog"), "A true connection earns 100 points, its kind 50 more")
}

fn tab_to(tab: BrowserTab, target: Str) {
  for _ in 0..40 {
    if tab.is_focused(target) { return }
    tab.press("tab")
  }

  expect tab.is_focused(target)
}

fn use_by_keys(tab: BrowserTab, targets: [Text]) {
  for target in targets {
    tab_to(tab, target)
    tab.press("enter")
  }
}

test "the keyboard alone can choose a meadow, score in it and go on to the one that follows" {
  set_time_limit(10m)
  tab = open_meadow("/?seed=7")
  use_by_keys(tab, ["Meadows", "Bracken Side", "Junction", label("Otter")])
  walk(tab, bracken_cave().springs[1], otters_junction)
  tab.press("enter")
  use_by_keys(tab, ["Turn the ground transparent", "End it"])
  expect tab.texts(css(".score")) == ["150 of 1350"]

  wait(2500ms)
  use_by_keys(tab, ["On to Frost Hollow"])
  expect heading(tab) == "Frost Hollow · 150 points"
  expect gauges(tab).starts_with("A 18, B 12, C 6, D 16, E 16, ")
}
