// Tests that the pointer does just what the player meant.
import shading { vec2 }
import test_tabs { css, open_tab, wait }
import ./helpers/caves { first_cave }
import ./helpers/looking { marks }
import ./helpers/playing { end_round, nth_label, open_meadow }
import ./helpers/pointing { click_at, drag_through, middle, point_at, slide, touch }

with test_tabs

test "a double click with the last dam doesn't pour a bottle" {
  tab = open_tab("/?seed=1")
  tab.click("Dam ×1")
  for _ in 0..2 { click_at(tab, middle(first_cave().sinkholes[1])) }
  expect tab.is_visible("B 10 → 5 L/s") and tab.texts(css(".poured")) == []
}

test "a double click with the last test hole doesn't pour a bottle" {
  tab = open_tab("/?seed=1")
  tab.click("Drill ×3")
  for at in [vec2(20, 28), vec2(35, 28)] { click_at(tab, at) }
  for _ in 0..2 {
    click_at(tab, middle(first_cave().sinkholes[1]) + vec2(0, 4.8))
  }

  expect tab.is_disabled("Drill ×0") and tab.texts(css(".poured")) == []
}

test "a double click pours one bottle even in a hurry, and a later click pours another" {
  set_time_limit(5m)
  (tab, sinkhole) = (open_meadow(), middle(first_cave().sinkholes[1]))
  tab.click("Hurry")
  click_at(tab, sinkhole)
  wait(400ms)
  click_at(tab, sinkhole + vec2(1, 1))
  expect tab.texts(css(".poured")) == ["Green into B"]

  wait(1s)
  click_at(tab, sinkhole)
  expect tab.texts(css(".poured")) == ["Green into B", "Pink into B"]
}

test "a double click that ends a line doesn't spoil the next one" {
  (tab, cave) = (open_tab("/?seed=1"), first_cave())
  tab.click("Pool")
  for spot in [cave.sinkholes[0], cave.springs[0], cave.springs[0]] { click_at(tab, middle(spot)) }
  drag_through(tab, [middle(cave.sinkholes[1]), middle(cave.springs[2])])
  expect marks(tab) == ["A to Willow", "B to Mill"]
}

// The player may press a tool's key, and then chooses one of the first meadow's six places.
table ToolKey | key: Str {
  green       | "1"
  pink        | "2"
  dam         | "d"
  drill       | "b"
  pool        | "p"
}

type Place = Int where 1 <= it <= 6
type Turns = List<(ToolKey?, Place)> where it.size <= 8

fn page_after(turns: Turns, presses: Int) -> List<Text> {
  tab = open_tab("/?seed=1")
  for (tool, place) in turns {
    if tool is some(chosen) { tab.press(chosen.key) }
    for _ in 0..presses {
      tab.press_in(nth_label(place - 1), "enter")
      wait(300ms)
    }

    wait(2s)
  }

  shown = tab.texts(css(".label, .hint, .tool, .poured, .marked"))
  tab.close()
  shown
}

test "with any tool, a double press does just what a single one does" (turns: Turns) {
  set_time_limit(20m)
  expect page_after(turns, 2) == page_after(turns, 1)
}

test "a second finger on another spring doesn't end the line there" {
  (tab, cave) = (open_tab("/?seed=1"), first_cave())
  tab.click("Pool")
  touch(tab, middle(cave.sinkholes[0]), 1)
  touch(tab, middle(cave.springs[2]), 2)
  tab.finger_up(finger: 2)
  slide(tab, middle(cave.springs[0]), 1)
  tab.finger_up(finger: 1)
  expect marks(tab) == ["A to Willow"]
}

test "a right click doesn't end a line" {
  (tab, cave) = (open_tab("/?seed=1"), first_cave())
  tab.click("Pool")
  click_at(tab, middle(cave.sinkholes[0]))
  point_at(tab, middle(cave.springs[2]))
  tab.right_click(css("canvas"))
  click_at(tab, middle(cave.springs[0]))
  expect marks(tab) == ["A to Willow"]
}

test "whatever another finger does meanwhile, a true line gets every point" {
  set_time_limit(5m)
  (tab, cave) = (open_tab("/?seed=1"), first_cave())
  stray = each(middle(cave.sinkholes[0]), middle(cave.springs[0]), vec2(3, 14))
  is_lifted_early = each(true, false)
  course = cave.channels[2].cells.chunks(3).map(part => middle(part[0].spot))

  tab.click("Passage")
  touch(tab, course[0], 1)
  touch(tab, stray, 2)
  slide(tab, stray + vec2(1, 1), 2)
  if is_lifted_early { tab.finger_up(finger: 2) }
  for at in course { slide(tab, at, 1) }
  tab.finger_up(finger: 1)
  if not is_lifted_early { tab.finger_up(finger: 2) }

  end_round(tab, by: :mouse)
  expect tab.texts(css(".score")) == ["200 of 600"]
}
