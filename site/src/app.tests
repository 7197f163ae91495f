// Tests of the page as a whole: its address, its GPU and random use. The others are in tests/.
import test_tabs { css, open_tab, wait }
import ./tests/helpers/caves { first_cave }
import ./tests/helpers/looking { color_at, is_green_dye, look }
import ./tests/helpers/playing { open_meadow }
import ./tests/helpers/pointing { click_at, middle }

with test_tabs

test "the round goes on after the browser takes the GPU away" {
  set_time_limit(5m)
  (tab, cave) = (open_meadow(), first_cave())
  click_at(tab, middle(cave.sinkholes[1]))
  tab.lose_gpu()
  wait(12s)
  look(tab)
  expect is_green_dye(color_at(tab, middle(cave.springs[2])))
}

test "random clicks and keys don't break the page" {
  set_time_limit(5m)
  tab = open_tab("/")
  tab.run_random_steps(150)
  expect tab.count(css("canvas")) == 1
}

test "a browser with no GPU is told so" {
  tab = open_tab("/")
  wait(100ms)
  expect tab.is_visible("This page needs WebGPU.")
}

test "an address can do without a known meadow, or without a seed that's a number" {
  tab = open_tab("/?seed=7&meadow=nowhere")
  expect tab.is_visible("Cowslip Meadow · 0 points")
  expect tab.texts(css(".label"))[..3] == ["A 12 L/s", "B 8 L/s", "C 16 L/s"]

  tab.visit("/?seed=abc&meadow=owl")
  expect tab.is_visible("Owl Moor · 0 points")
  expect (tab.count(css(".label:not(.spring)")), tab.count(css(".label.spring"))) == (6, 5)
}
