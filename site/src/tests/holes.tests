// Tests of what a test hole shows, and of what the notebook logs of it.
import shading { vec2 }
import test_tabs { BrowserTab, css, wait }
import ./helpers/caves { bracken, bracken_cave, first_cave, otters_junction }
import ./helpers/looking {
  brightness, color_at, is_grass, is_green_dye, look, percent_accounted_for,
}
import ./helpers/playing { bore, end_round, label, open_meadow, use_on }
import ./helpers/pointing { cell, click_at, middle, pixel_of }

with test_tabs

fn entries(tab: BrowserTab) -> List<Text> { tab.texts(css(".hole > b, .hole li")) }

test "each hole is numbered and logged, and the log outlasts the round" {
  set_time_limit(10m)
  tab = open_meadow("/?seed=7&meadow=hay")
  spots = [cell(21, 20), cell(42, 24), cell(21, 25)]
  for spot in spots { bore(tab, spot) }
  expect entries(tab) == [
    "Hole 1", "gravel, 10 L/s", "pool, 6 L/s",
    "Hole 2", "solid rock",
    "Hole 3", "open passage, 10 L/s", "pool, 6 L/s",
  ]

  // A number is on its hole's rim, and leaves the floor clear.
  expect tab.texts(css(".hole-number")) == ["1", "2", "3"]
  for k, box in tab.bounding_boxes(css(".hole-number")) {
    (east, south) = [(2.3, 2.3), (-2.3, -2.3), (2.3, -2.3)][k]
    (x, y) = pixel_of(tab, middle(spots[k]) + shading.vec2(F32(east), F32(south)))
    expect box.x < x < box.x + box.width and box.y < y < box.y + box.height
  }

  use_on(tab, "1", label("A"))
  use_on(tab, "2", label("B"))
  wait(10s)
  use_on(tab, "d", label("B"))
  logged = entries(tab)
  expect logged[..3] == ["Hole 1", "gravel, 10 → 5 L/s, with pink", "pool, 6 L/s, with green"]

  end_round(tab, by: :mouse)
  wait(30s)
  expect entries(tab) == logged
  expect tab.texts(css(".score, .hole-number")) == ["1", "2", "3", "0 of 1000"]
}

test "a hole keeps a dye that has gone by, but only if it was there to see it" {
  set_time_limit(10m)
  tab = open_meadow("/?seed=7&meadow=hay")
  bore(tab, cell(35, 21))
  use_on(tab, "1", label("C"))
  wait(2s)
  expect entries(tab) == ["Hole 1", "open passage, 4 L/s, with green"]
  tab.click("Hurry")
  wait(15s)
  expect entries(tab) == ["Hole 1", "open passage, 4 L/s, with green"]

  tab.visit("/?seed=7&meadow=hay")
  wait(200ms)
  use_on(tab, "1", label("C"))
  tab.click("Hurry")
  wait(5s)
  expect tab.count(css("figcaption")) > 0
  bore(tab, cell(35, 21))
  wait(1s)
  expect entries(tab) == ["Hole 1", "open passage, 4 L/s"]
}

// In this cave, B's 10 liters a second join E's 12 on the way to Otter.
test "a hole over a junction finds two arms, and a shared stretch with both flows and dyes" {
  set_time_limit(10m)
  tab = open_meadow(bracken)
  bore(tab, bracken_cave().junctions[0].spot)
  expect entries(tab)[1..]
    == ["open passage, 22 L/s", "open passage, 12 L/s", "open passage, 10 L/s"]

  use_on(tab, "1", label("B"))
  use_on(tab, "2", label("E"))
  tab.click("Hurry")
  wait(10s)
  expect entries(tab)[1..] == [
    "open passage, 22 L/s, with green and pink",
    "open passage, 12 L/s, with pink",
    "open passage, 10 L/s, with green",
  ]

  for dye in ["green", "pink"] { expect percent_accounted_for(tab, dye) == 100 }
}

test "the log lists dyes in the bottles' order, whichever was poured first" {
  set_time_limit(10m)
  tab = open_meadow(bracken)
  bore(tab, otters_junction)
  for (key, name) in [("3", "B"), ("2", "E"), ("1", "B")] { use_on(tab, key, label(name)) }
  wait(30s)
  expect entries(tab)[1..] == [
    "open passage, 22 L/s, with green, pink and blue",
    "open passage, 12 L/s, with pink",
    "open passage, 10 L/s, with green and blue",
  ]
}

test "a test hole shows dry rock, or the water and dye that are under it" {
  set_time_limit(20m)
  (tab, over_pool, over_rock) = (open_meadow(), vec2(39.5, 21.5), vec2(22.5, 17.5))
  tab.click("Drill ×3")
  click_at(tab, middle(first_cave().springs[0]))
  expect tab.is_visible("A hole so near the water would flood.")
  click_at(tab, over_pool)
  click_at(tab, over_rock)
  expect tab.is_visible("Drill ×1")
  wait(1s)
  look(tab)
  expect brightness(color_at(tab, over_rock)) < 50
  pool = color_at(tab, over_pool)
  expect pool.b > pool.r + 30
  expect is_grass(color_at(tab, over_rock + vec2(0, -4.5)))

  tab.click("Green")
  click_at(tab, middle(first_cave().sinkholes[1]))
  wait(6s)
  look(tab)
  expect is_green_dye(color_at(tab, over_pool))
}
