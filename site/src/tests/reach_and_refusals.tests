// Tests of how far each tool reaches, and that a refusal says why and costs nothing.
import shading { vec2 }
import test_tabs { css, open_tab, wait }
import ./helpers/caves { bracken, first_cave }
import ./helpers/playing { open_meadow }
import ./helpers/pointing { cell, click_at, middle }

with test_tabs

test "a dam, a pencil and the drill each say why they're refused, and the kit is kept" {
  set_time_limit(5m)
  (tab, at) = (open_meadow(bracken), middle(cell(28, 21)))
  tab.resize(1920, 800)
  for (tool, place, reason) in [
    ("Dam ×1", at, "Build the dam on a stream that runs into a sinkhole."),
    ("Passage", at, "Begin the line at a sinkhole or a spring."),
    ("Drill ×4", vec2(-3, at.y), "That's outside the meadow."),
  ] {
    tab.click(tool)
    click_at(tab, place)
    expect tab.is_visible(reason)
  }

  click_at(tab, at)
  wait(1100ms)
  click_at(tab, middle(cell(30, 21)))
  expect tab.is_visible("There's a test hole there already.")
  expect tab.texts(css("[aria-label=Earthworks] button")) == ["Dam ×1", "Drill ×3"]

  // A refusal isn't the first half of a double click.
  click_at(tab, middle(cell(31, 21)))
  expect tab.texts(css("[aria-label=Earthworks] button")) == ["Dam ×1", "Drill ×2"]
}

test "pouring, damming and beginning a line all reach five cells" {
  (tab, cave) = (open_tab("/?seed=1"), first_cave())
  for tool in ["Green", "Dam ×1", "Pool"] {
    tab.click(tool)
    click_at(tab, middle(cave.sinkholes[1]) + vec2(0, 5.2))
    click_at(tab, middle(cave.sinkholes[0]) + vec2(0, 4.8))
  }

  click_at(tab, middle(cave.springs[0]))
  expect tab.texts(css(".poured, .marked")) == ["Green into A", "A to Willow"]
  expect tab.is_visible("A 10 → 5 L/s")
}

test "a bottle isn't wasted on the grass" {
  set_time_limit(5m)
  tab = open_meadow()
  click_at(tab, vec2(20, 20))
  expect tab.is_visible("Pour the dye into one of the lettered sinkholes.")
  expect not tab.is_disabled("Green")
}
