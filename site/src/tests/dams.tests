// Tests of what a dam does to the picture and to the dye, and what the notebook says of it.
import shading { vec2 }
import test_tabs { BrowserTab, css, wait }
import ../picture/layout
import ./helpers/caves { bracken, first_cave }
import ./helpers/looking { color_at, is_clear_water, is_grass, look }
import ./helpers/playing { end_round, label, open_meadow, use_on }
import ./helpers/pointing { click_at, middle }

with test_tabs

test "a dam floods its stream, and lowers the spring that the stream feeds" {
  set_time_limit(5m)
  tab = open_meadow()
  site = layout.dam_site(middle(first_cave().sinkholes[1]))
  tab.click("Dam ×1")
  click_at(tab, site - vec2(0, 4))
  expect tab.is_disabled("Dam ×0")
  expect tab.texts(css(".label")).filter(text => text.contains("→"))
    == ["B 10 → 5 L/s", "Mill 10 → 5 L/s"]

  wait(4s)
  look(tab)
  log = color_at(tab, site)
  expect log.r > log.g > log.b
  for side in [vec2(-1.4, -1.3), vec2(1.4, -1.3)] {
    expect is_clear_water(color_at(tab, site + side))
  }
}

test "the notebook only blames a dam for the dye that it slowed" {
  set_time_limit(5m)
  (tab, sinkhole) = (open_meadow(), middle(first_cave().sinkholes[2]))
  tab.click("Hurry")

  // The green dye has all come out before the dam is built, and the pink is on its way.
  click_at(tab, sinkhole)
  wait(2s)
  click_at(tab, sinkhole)
  wait(600ms)
  for tool in ["Dam ×1", "Blue"] {
    tab.click(tool)
    click_at(tab, sinkhole)
  }

  wait(200ms)
  expect not tab.has_text(css(".trace.dye-green"), "dam")
  expect tab.has_text(css(".trace.dye-pink"), "A dam slowed it to half speed after 2 s.")
  expect tab.has_text(css(".trace.dye-blue"), "Below a dam, dye moves at half speed.")

  // Once a slowed plume has been seen, the note names its spring.
  wait(2s)
  expect tab.texts(css(".slowed")) == [
    "Otter's plume: A dam slowed it to half speed after 2 s.",
    "Otter's plume: A dam slowed it to half speed from the start.",
  ]
  expect not tab.is_visible("Below a dam, dye moves at half speed.")
}

// Its first 30 seconds.
fn first_chart(tab: BrowserTab) -> Text? {
  tab.attribute(css("figure:first-of-type path"), "d").map(path => Text(path.cut_text("L120 ").0))
}

// B also feeds Willow, by a channel that joins nothing.
test "a dam on a joined stream slows one of a sinkhole's plumes, and the notebook says which" {
  set_time_limit(10m)
  tab = open_meadow(bracken)
  use_on(tab, "1", label("B"))
  tab.click("Hurry")
  wait(10s)
  expect tab.texts(css("figcaption"))
    == ["Willow after 7 s, 55% so far", "Otter after 2 s, 45% so far"]
  expect tab.count(css(".slowed")) == 0
  willow = first_chart(tab)

  tab.visit(bracken)
  wait(200ms)
  use_on(tab, "d", label("E"))
  expect tab.texts(css(".label", showing: "→")) == ["E 12 → 6 L/s", "Otter 22 → 16 L/s"]
  use_on(tab, "1", label("B"))
  wait(1s)
  expect not tab.has_text(css(".trace"), "dam") and not tab.has_text(css(".trace"), "Otter")

  tab.click("Hurry")
  wait(9750ms)
  expect tab.texts(css("figcaption"))
    == ["Willow after 7 s, 55% so far", "Otter after 4 s, 45% so far"]
  expect first_chart(tab) == willow
  expect tab.texts(css(".trace > small"))
    == ["Otter's plume: A dam slowed it to half speed from the start."]
}

test "a dam's flood doesn't come back in the replay when the GPU does" {
  set_time_limit(5m)
  tab = open_meadow()
  flood = layout.dam_site(middle(first_cave().sinkholes[2])) + vec2(1.6, -1.3)
  use_on(tab, "d", "C 12 L/s")
  wait(4s)
  look(tab)
  expect is_clear_water(color_at(tab, flood))

  end_round(tab, by: :mouse)
  tab.lose_gpu(missing_for: 1s)
  wait(2s)
  look(tab)
  expect not is_clear_water(color_at(tab, flood)) and is_grass(color_at(tab, vec2(20, 30)))
}
