import random
import shading { vec2 }
import test_tabs { css, open_tab, wait }
import ./aiming
import ./picture/air
import ./picture/land
import ./picture/layout
import ./picture/scenery
import ./picture/weather { Weather }
import ./picture/wildlife
import ./rules/expedition { Expedition }
import ./rules/geology
import ./rules/levels { Level }
import ./tests/helpers/caves { first_cave }
import ./tests/helpers/looking {
  brightness, color_at, is_clear_water, is_grass, is_green_dye, is_pink_dye, look,
  percent_accounted_for, verdicts,
}
import ./tests/helpers/playing { end_round, open_meadow }
import ./tests/helpers/pointing { click_at, drag_through, middle }

with test_tabs

test "the meadow has grass, a dark throat at each sinkhole, and water at each spring" {
  set_time_limit(5m)
  (tab, cave) = (open_meadow(), first_cave())
  look(tab)
  expect is_grass(color_at(tab, vec2(20, 18)))
  expect is_clear_water(color_at(tab, vec2(20, 37.5)))
  for spot in cave.sinkholes { expect brightness(color_at(tab, middle(spot))) < 15 }
  for spot in cave.springs {
    expect is_clear_water(color_at(tab, middle(spot) + vec2(0.6, 0)))
  }
}

test "a sheep stands on the grass, and then wanders off" {
  set_time_limit(5m)
  tab = open_meadow()
  (first_place, _) = wildlife.sheep_pose(2, 0.4)
  look(tab)
  expect brightness(color_at(tab, first_place)) > 180
  wait(20s)
  look(tab)
  expect is_grass(color_at(tab, first_place))
}

test "dye goes down a sinkhole, comes up at its own spring, and drifts down the river" {
  set_time_limit(20m)
  (tab, cave) = (open_meadow(), first_cave())
  expect tab.texts(css(".label"))
    == ["A 10 L/s", "B 10 L/s", "C 12 L/s", "Willow 10 L/s", "Otter 12 L/s", "Mill 10 L/s"]

  tab.click("Pink")
  click_at(tab, middle(cave.sinkholes[2]))
  wait(400ms)
  look(tab)
  expect tab.is_disabled("Pink") and not tab.is_disabled("Green")
  expect is_pink_dye(color_at(tab, middle(cave.sinkholes[2]) + vec2(-1, 0)))
  in_the_bottle = middle(cave.sinkholes[2]) + vec2(2.4, -2.2)
  expect is_pink_dye(color_at(tab, in_the_bottle))

  wait(5s)
  look(tab)
  expect cave.springs.map(spot => is_pink_dye(color_at(tab, middle(spot)))) == [false, true, false]

  wait(9s)
  look(tab)
  expect is_clear_water(color_at(tab, middle(cave.springs[1])))
  expect is_pink_dye(color_at(tab, vec2(38, 38)))
}

test "the notebook charts each plume, and accounts for the whole bottle" {
  set_time_limit(20m)
  (tab, cave) = (open_meadow(), first_cave())
  click_at(tab, middle(cave.sinkholes[2]))
  click_at(tab, middle(cave.sinkholes[0]))
  wait(1s)
  expect tab.texts(css(".poured")) == ["Green into C", "Pink into A"]
  expect tab.texts(css(".underground")) == ["100% underground", "100% underground"]
  expect tab.count(css("figure")) == 0

  tab.click("Hurry")
  wait(15s)
  expect tab.texts(css("figcaption"))
    == ["Otter after 2 s, 100% so far", "Willow after 7 s, 100% so far"]
  expect tab.texts(css(".underground")) == ["0% underground", "0% underground"]

  // The fourth second is at x = 16, where the passage's plume has risen and the gravel's is flat.
  expect tab.attribute(css(".dye-green figure path"), "d")?.contains("L16 40.0") == false
  expect tab.attribute(css(".dye-pink figure path"), "d")?.contains("L16 40.0") == true
}

// In this cave, five eighths of A's water goes to Willow, and three eighths to Otter.
test "the two parts of a divided bottle add up to 100%" {
  set_time_limit(10m)
  tab = open_meadow("/?seed=17&meadow=hay")
  click_at(tab, middle(geology.invent(:hay, 17).sinkholes[0]))
  tab.click("Hurry")
  wait(15s)
  expect tab.texts(css("figcaption")).map(caption => Text(caption.cut(',').1 else ""))
    == [" 62% so far", " 38% so far"]
  expect tab.texts(css(".underground")) == ["0% underground"]
}

test "the notebook's figures add up to 100% while a divided bottle drains" {
  set_time_limit(10m)
  tab = open_meadow("/?seed=17&meadow=hay")
  click_at(tab, middle(geology.invent(:hay, 17).sinkholes[0]))
  tab.click("Hurry")
  for _ in 0..20 {
    wait(200ms)
    expect percent_accounted_for(tab, "green") == 100
  }

  expect tab.count(css("figcaption")) == 2
}

test "a dam floods its stream, and lowers the spring that the stream feeds" {
  set_time_limit(5m)
  tab = open_meadow()
  site = layout.dam_site(middle(first_cave().sinkholes[1]))
  tab.click("Dam ×1")
  click_at(tab, site - vec2(0, 4))
  expect tab.is_disabled("Dam ×0")
  expect tab.texts(css(".label")).filter(text => text.contains("→"))
    == ["B 10 → 5 L/s", "Mill 10 → 5 L/s"]

  wait(4s)
  look(tab)
  log = color_at(tab, site)
  expect log.r > log.g > log.b
  for side in [vec2(-1.4, -1.3), vec2(1.4, -1.3)] {
    expect is_clear_water(color_at(tab, site + side))
  }
}

test "the notebook only blames a dam for the dye that it slowed" {
  set_time_limit(5m)
  (tab, sinkhole) = (open_meadow(), middle(first_cave().sinkholes[2]))
  tab.click("Hurry")

  // The green dye has all come out before the dam is built, and the pink is on its way.
  click_at(tab, sinkhole)
  wait(2s)
  click_at(tab, sinkhole)
  wait(600ms)
  for tool in ["Dam ×1", "Blue"] {
    tab.click(tool)
    click_at(tab, sinkhole)
  }

  wait(200ms)
  expect not tab.has_text(css(".trace.dye-green"), "dam")
  expect tab.has_text(css(".trace.dye-pink"), "A dam slowed it to half speed after 2 s.")
  expect tab.has_text(css(".trace.dye-blue"), "Below a dam, dye moves at half speed.")

  // Once a slowed plume has been seen, the note names its spring.
  wait(2s)
  expect tab.texts(css(".slowed")) == [
    "Otter's plume: A dam slowed it to half speed after 2 s.",
    "Otter's plume: A dam slowed it to half speed from the start.",
  ]
  expect not tab.is_visible("Below a dam, dye moves at half speed.")
}

test "a test hole shows dry rock, or the water and dye that are under it" {
  set_time_limit(20m)
  (tab, over_pool, over_rock) = (open_meadow(), vec2(39.5, 21.5), vec2(22.5, 17.5))
  tab.click("Drill ×3")
  click_at(tab, middle(first_cave().springs[0]))
  expect tab.is_visible("A hole so near the water would flood.")
  click_at(tab, over_pool)
  click_at(tab, over_rock)
  expect tab.is_visible("Drill ×1")
  wait(1s)
  look(tab)
  expect brightness(color_at(tab, over_rock)) < 50
  pool = color_at(tab, over_pool)
  expect pool.b > pool.r + 30
  expect is_grass(color_at(tab, over_rock + vec2(0, -4.5)))

  tab.click("Green")
  click_at(tab, middle(first_cave().sinkholes[1]))
  wait(6s)
  look(tab)
  expect is_green_dye(color_at(tab, over_pool))
}

test "the ground turns transparent, and the replay colors every channel" {
  set_time_limit(5m)
  (tab, gravel, pool, passage) =
    (open_meadow(), vec2(13.5, 17.5), vec2(39.5, 21.5), vec2(35.5, 20.5))
  tab.click("Turn the ground transparent")
  expect tab.is_visible("You have 3 channels left to sketch.")
  tab.click("End it")
  wait(1500ms)
  look(tab)
  expect brightness(color_at(tab, vec2(22, 17))) < 60
  expect is_clear_water(color_at(tab, passage))
  across_gravel = List.filled_by(5, k => gravel + vec2(F32(k) * 0.2, 0))
  expect across_gravel.map(at => color_at(tab, at)).any(color => color.r > color.g > color.b)

  // A gets green at two seconds, B pink at four, and C blue at six.
  wait(6500ms)
  look(tab)
  expect across_gravel.any(at => is_green_dye(color_at(tab, at)))
  expect is_pink_dye(color_at(tab, pool))
  expect color_at(tab, passage).b > 190
  expect tab.is_disabled("Passage")
}

test "the sketch is scored, and the next meadow starts afresh" {
  set_time_limit(5m)
  (tab, cave) = (open_meadow(), first_cave())
  click_at(tab, middle(cave.sinkholes[0]))
  tab.click("Passage")
  drag_through(tab, cave.channels[2].cells.map(cell => middle(cell.spot)))
  drag_through(tab, [middle(cave.sinkholes[1]), middle(cave.springs[0])])
  narrows = cave.channels[1].cells.filter(cell => cell.ground == :passage)
  drag_through(tab, narrows.map(cell => middle(cell.spot)))
  tab.click("Turn the ground transparent")
  expect verdicts(tab) == [
    "A to Willow: gravel, which you missed: 0",
    "B to Mill: pool (not open passage), 100% on course: 150",
    "C to Otter: open passage, 100% on course: 200",
    "B to Willow: there's no such channel: -100",
  ]
  expect tab.texts(css(".score, .praise"))
    == ["250 of 600", "You're getting the feel of the ground."]

  wait(3s)
  tab.click("On to The Long Hayfield")
  wait(200ms)
  look(tab)
  expect tab.is_visible("The Long Hayfield · 250 points")
    and tab.is_visible("0 of 5 channels sketched")
  expect tab.count(css(".label")) == 7 and tab.attribute("Green", "aria-pressed") == "true"
  expect color_at(tab, vec2(22, 17)).g > 90

  // Nothing has been done here yet, but there are points to lose.
  tab.reload()
  expect tab.browser_messages() == ["Leave site?"]
}

test "a line can't be finished or begun once the ground is transparent" {
  tab = open_tab("/?seed=1")
  tab.click("Pool")
  for end in ["B 10 L/s", "Mill 10 L/s", "A 10 L/s"] { tab.press_in(end, "enter") }
  end_round(tab, by: :mouse)
  results = tab.texts(css(".score, .verdict"))
  expect results.has("gravel, which you missed")

  for end in ["Willow 10 L/s", "C 12 L/s", "Otter 12 L/s"] { tab.press_in(end, "enter") }
  expect tab.texts(css(".score, .verdict")) == results
}

test "it's night on the moor, and the fireflies are out" {
  set_time_limit(5m)
  tab = open_meadow("/?seed=1&meadow=owl")
  look(tab)
  expect brightness(color_at(tab, vec2(13, 25))) < 90

  sky = Weather { season: weather.season_of(:owl), time: 0.3, pixel: 0.1 }
  sparks = air.drifters(sky, layout.camera_for(56, 40)).filter(dab => dab.opacity > 0.99)
  for spark in sparks[..3] { expect brightness(color_at(tab, spark.at)) > 160 }
}

test "a stone lies on the grass, and a dashed ring shows where to pour" {
  set_time_limit(5m)
  tab = open_meadow()
  look(tab)
  stone = color_at(tab, vec2(19.4, 14.8))
  expect stone.r >= stone.g > stone.b > 100

  along_ring =
    List.filled_by(5, k => middle(first_cave().sinkholes[1]) + shading.direction(F32(k) * 0.07) * 3)
  expect 1 <= along_ring.count(at => color_at(tab, at).b > 130) <= 4
}

test "the woods are orange in autumn" {
  set_time_limit(5m)
  tab = open_meadow("/?seed=4&meadow=bracken")
  look(tab)

  // Where the trees stand goes by the cave, so these are planted as the scene plants them.
  round = Expedition(:bracken, 4).round
  (mouths, season) = (land.mouths_of(round), weather.season_of(:bracken))
  var rng = random.new(Int(Level.bracken))
  _ = scenery.undergrowth(round.cave, mouths, season, edit rng)
  trees =
    scenery.woods(mouths, season, edit rng).filter(dab => dab.radius >= 1.5 and dab.opacity == 1)
  for crown in trees.map(tree => tree.at).filter(at => aiming.spot_under(at) is not none)[..2] {
    expect color_at(tab, crown).r > color_at(tab, crown).g + 60
  }
}

test "the round goes on after the browser takes the GPU away" {
  set_time_limit(5m)
  (tab, cave) = (open_meadow(), first_cave())
  click_at(tab, middle(cave.sinkholes[1]))
  tab.lose_gpu()
  wait(12s)
  look(tab)
  expect is_green_dye(color_at(tab, middle(cave.springs[2])))
}

test "random clicks and keys don't break the page" {
  set_time_limit(5m)
  tab = open_tab("/")
  tab.run_random_steps(150)
  expect tab.count(css("canvas")) == 1
}

test "the browser asks before a reload loses a bottle, a dam, a hole or a mark" {
  tab = open_tab("/?seed=1")
  tab.press("d")
  tab.reload()
  expect tab.browser_messages() == []

  keys = each("enter", "d enter", "b down down down down down enter", "g enter tab tab tab enter")
  tab.focus("A 10 L/s")
  for key in keys.split(' ') { tab.press(key) }
  tab.reload()
  expect tab.browser_messages() == ["Leave site?"]
}

test "a browser with no GPU is told so" {
  tab = open_tab("/")
  wait(100ms)
  expect tab.is_visible("This page needs WebGPU.")
}

test "an address can do without a known meadow, or without a seed that's a number" {
  tab = open_tab("/?seed=7&meadow=nowhere")
  expect tab.is_visible("Cowslip Meadow · 0 points")
  expect tab.texts(css(".label"))[..3] == ["A 12 L/s", "B 8 L/s", "C 16 L/s"]

  tab.visit("/?seed=abc&meadow=owl")
  expect tab.is_visible("Owl Moor · 0 points")
  expect (tab.count(css(".label:not(.spring)")), tab.count(css(".label.spring"))) == (6, 5)
}
