// Tests that poured dye is seen in the picture, and that the notebook accounts for all of it.
import shading { vec2 }
import test_tabs { css, wait }
import ../rules/geology
import ./helpers/caves { first_cave }
import ./helpers/looking { color_at, is_clear_water, is_pink_dye, look, percent_accounted_for }
import ./helpers/playing { open_meadow }
import ./helpers/pointing { click_at, middle }

with test_tabs

test "dye goes down a sinkhole, comes up at its own spring, and drifts down the river" {
  set_time_limit(20m)
  (tab, cave) = (open_meadow(), first_cave())
  expect tab.texts(css(".label"))
    == ["A 10 L/s", "B 10 L/s", "C 12 L/s", "Willow 10 L/s", "Otter 12 L/s", "Mill 10 L/s"]

  tab.click("Pink")
  click_at(tab, middle(cave.sinkholes[2]))
  wait(400ms)
  look(tab)
  expect tab.is_disabled("Pink") and not tab.is_disabled("Green")
  expect is_pink_dye(color_at(tab, middle(cave.sinkholes[2]) + vec2(-1, 0)))
  in_the_bottle = middle(cave.sinkholes[2]) + vec2(2.4, -2.2)
  expect is_pink_dye(color_at(tab, in_the_bottle))

  wait(5s)
  look(tab)
  expect cave.springs.map(spot => is_pink_dye(color_at(tab, middle(spot)))) == [false, true, false]

  wait(9s)
  look(tab)
  expect is_clear_water(color_at(tab, middle(cave.springs[1])))
  expect is_pink_dye(color_at(tab, vec2(38, 38)))
}

// In this cave, five eighths of A's water goes to Willow, and three eighths to Otter.
test "the two parts of a divided bottle add up to 100%" {
  set_time_limit(10m)
  tab = open_meadow("/?seed=17&meadow=hay")
  click_at(tab, middle(geology.invent(:hay, 17).sinkholes[0]))
  tab.click("Hurry")
  wait(15s)
  expect tab.texts(css("figcaption")).map(caption => Text(caption.cut(',').1 else ""))
    == [" 62% so far", " 38% so far"]
  expect tab.texts(css(".underground")) == ["0% underground"]
}

test "the notebook's figures add up to 100% while a divided bottle drains" {
  set_time_limit(10m)
  tab = open_meadow("/?seed=17&meadow=hay")
  click_at(tab, middle(geology.invent(:hay, 17).sinkholes[0]))
  tab.click("Hurry")
  for _ in 0..20 {
    wait(200ms)
    expect percent_accounted_for(tab, "green") == 100
  }

  expect tab.count(css("figcaption")) == 2
}
