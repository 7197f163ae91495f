// Tests of what the notebook says about the test holes.
import shading
import test_tabs { BrowserTab, css, wait }
import ./helpers/caves { bracken, bracken_cave, otters_junction }
import ./helpers/looking { percent_accounted_for }
import ./helpers/playing { bore, end_round, label, open_meadow, use_on }
import ./helpers/pointing { cell, middle, pixel_of }

with test_tabs

fn entries(tab: BrowserTab) -> List<Text> { tab.texts(css(".hole > b, .hole li")) }

test "each hole is numbered and logged, and the log outlasts the round" {
  set_time_limit(10m)
  tab = open_meadow("/?seed=7&meadow=hay")
  spots = [cell(21, 20), cell(42, 24), cell(21, 25)]
  for spot in spots { bore(tab, spot) }
  expect entries(tab) == [
    "Hole 1", "gravel, 10 L/s", "pool, 6 L/s",
    "Hole 2", "solid rock",
    "Hole 3", "open passage, 10 L/s", "pool, 6 L/s",
  ]

  // A number is on its hole's rim, and leaves the floor clear.
  expect tab.texts(css(".hole-number")) == ["1", "2", "3"]
  for k, box in tab.bounding_boxes(css(".hole-number")) {
    (east, south) = [(2.3, 2.3), (-2.3, -2.3), (2.3, -2.3)][k]
    (x, y) = pixel_of(tab, middle(spots[k]) + shading.vec2(F32(east), F32(south)))
    expect box.x < x < box.x + box.width and box.y < y < box.y + box.height
  }

  use_on(tab, "1", label("A"))
  use_on(tab, "2", label("B"))
  wait(10s)
  use_on(tab, "d", label("B"))
  logged = entries(tab)
  expect logged[..3] == ["Hole 1", "gravel, 10 → 5 L/s, with pink", "pool, 6 L/s, with green"]

  end_round(tab, by: :mouse)
  wait(30s)
  expect entries(tab) == logged
  expect tab.texts(css(".score, .hole-number")) == ["1", "2", "3", "0 of 1000"]
}

test "a hole keeps a dye that has gone by, but only if it was there to see it" {
  set_time_limit(10m)
  tab = open_meadow("/?seed=7&meadow=hay")
  bore(tab, cell(35, 21))
  use_on(tab, "1", label("C"))
  wait(2s)
  expect entries(tab) == ["Hole 1", "open passage, 4 L/s, with green"]
  tab.click("Hurry")
  wait(15s)
  expect entries(tab) == ["Hole 1", "open passage, 4 L/s, with green"]

  tab.visit("/?seed=7&meadow=hay")
  wait(200ms)
  use_on(tab, "1", label("C"))
  tab.click("Hurry")
  wait(5s)
  expect tab.count(css("figcaption")) > 0
  bore(tab, cell(35, 21))
  wait(1s)
  expect entries(tab) == ["Hole 1", "open passage, 4 L/s"]
}

// In this cave, B's 10 liters a second join E's 12 on the way to Otter.
test "a hole over a junction finds two arms, and a shared stretch with both flows and dyes" {
  set_time_limit(10m)
  tab = open_meadow(bracken)
  bore(tab, bracken_cave().junctions[0].spot)
  expect entries(tab)[1..]
    == ["open passage, 22 L/s", "open passage, 12 L/s", "open passage, 10 L/s"]

  use_on(tab, "1", label("B"))
  use_on(tab, "2", label("E"))
  tab.click("Hurry")
  wait(10s)
  expect entries(tab)[1..] == [
    "open passage, 22 L/s, with green and pink",
    "open passage, 12 L/s, with pink",
    "open passage, 10 L/s, with green",
  ]

  for dye in ["green", "pink"] { expect percent_accounted_for(tab, dye) == 100 }
}

// Its first 30 seconds.
fn first_chart(tab: BrowserTab) -> Text? {
  tab.attribute(css("figure:first-of-type path"), "d").map(path => Text(path.cut_text("L120 ").0))
}

// B also feeds Willow, by a channel that joins nothing.
test "a dam on a joined stream slows one of a sinkhole's plumes, and the notebook says which" {
  set_time_limit(10m)
  tab = open_meadow(bracken)
  use_on(tab, "1", label("B"))
  tab.click("Hurry")
  wait(10s)
  expect tab.texts(css("figcaption"))
    == ["Willow after 7 s, 55% so far", "Otter after 2 s, 45% so far"]
  expect tab.count(css(".slowed")) == 0
  willow = first_chart(tab)

  tab.visit(bracken)
  wait(200ms)
  use_on(tab, "d", label("E"))
  expect tab.texts(css(".label", showing: "→")) == ["E 12 → 6 L/s", "Otter 22 → 16 L/s"]
  use_on(tab, "1", label("B"))
  wait(1s)
  expect not tab.has_text(css(".trace"), "dam") and not tab.has_text(css(".trace"), "Otter")

  tab.click("Hurry")
  wait(9750ms)
  expect tab.texts(css("figcaption"))
    == ["Willow after 7 s, 55% so far", "Otter after 4 s, 45% so far"]
  expect first_chart(tab) == willow
  expect tab.texts(css(".trace > small"))
    == ["Otter's plume: A dam slowed it to half speed from the start."]
}

test "a line lists its dyes in the bottles' order, whichever was poured first" {
  set_time_limit(10m)
  tab = open_meadow(bracken)
  bore(tab, otters_junction)
  for (key, name) in [("3", "B"), ("2", "E"), ("1", "B")] { use_on(tab, key, label(name)) }
  wait(30s)
  expect entries(tab)[1..] == [
    "open passage, 22 L/s, with green, pink and blue",
    "open passage, 12 L/s, with pink",
    "open passage, 10 L/s, with green and blue",
  ]
}
