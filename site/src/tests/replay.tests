// Tests of what the picture shows once the ground is transparent.
import shading { vec2 }
import test_tabs { wait }
import ./helpers/looking { brightness, color_at, is_clear_water, is_green_dye, is_pink_dye, look }
import ./helpers/playing { open_meadow }

with test_tabs

test "the ground turns transparent, and the replay colors every channel" {
  set_time_limit(5m)
  (tab, gravel, pool, passage) =
    (open_meadow(), vec2(13.5, 17.5), vec2(39.5, 21.5), vec2(35.5, 20.5))
  tab.click("Turn the ground transparent")
  expect tab.is_visible("You have 3 channels left to sketch.")
  tab.click("End it")
  wait(1500ms)
  look(tab)
  expect brightness(color_at(tab, vec2(22, 17))) < 60
  expect is_clear_water(color_at(tab, passage))
  across_gravel = List.filled_by(5, k => gravel + vec2(F32(k) * 0.2, 0))
  expect across_gravel.map(at => color_at(tab, at)).any(color => color.r > color.g > color.b)

  // A gets green at two seconds, B pink at four, and C blue at six.
  wait(6500ms)
  look(tab)
  expect across_gravel.any(at => is_green_dye(color_at(tab, at)))
  expect is_pink_dye(color_at(tab, pool))
  expect color_at(tab, passage).b > 190
  expect tab.is_disabled("Passage")
}
