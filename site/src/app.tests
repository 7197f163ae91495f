import shading { vec2 }
import test_tabs { open_tab, wait }
import ./picture/wildlife
import ./playing {
  brightness, color_at, first_cave, is_clear_water, is_grass, look, middle, open_meadow,
}

with test_tabs

test "the meadow has grass, a dark throat at each sinkhole, and water at each spring" {
  set_time_limit(5m)
  (tab, cave) = (open_meadow(), first_cave())
  look(tab)
  expect is_grass(color_at(tab, vec2(20, 18)))
  expect is_clear_water(color_at(tab, vec2(20, 37.5)))
  for spot in cave.sinkholes { expect brightness(color_at(tab, middle(spot))) < 15 }
  for spot in cave.springs {
    expect is_clear_water(color_at(tab, middle(spot) + vec2(0.6, 0)))
  }
}

test "a sheep stands on the grass, and then wanders off" {
  set_time_limit(5m)
  tab = open_meadow()
  (first_place, _) = wildlife.sheep_pose(2, 0.4)
  look(tab)
  expect brightness(color_at(tab, first_place)) > 180
  wait(20s)
  look(tab)
  expect is_grass(color_at(tab, first_place))
}

test "a browser with no GPU is told so" {
  tab = open_tab("/")
  wait(100ms)
  expect tab.is_visible("This page needs WebGPU.")
}
