// Tests of what the picture shows of the meadow itself.
import random
import shading { vec2 }
import test_tabs { wait }
import ../aiming
import ../picture/air
import ../picture/land
import ../picture/layout
import ../picture/scenery
import ../picture/weather { Weather }
import ../picture/wildlife
import ../rules/expedition { Expedition }
import ../rules/levels { Level }
import ./helpers/caves { first_cave }
import ./helpers/looking { brightness, color_at, is_clear_water, is_grass, look }
import ./helpers/playing { open_meadow }
import ./helpers/pointing { middle }

with test_tabs

test "the meadow has grass, a dark throat at each sinkhole, and water at each spring" {
  set_time_limit(5m)
  (tab, cave) = (open_meadow(), first_cave())
  look(tab)
  expect is_grass(color_at(tab, vec2(20, 18)))
  expect is_clear_water(color_at(tab, vec2(20, 37.5)))
  for spot in cave.sinkholes { expect brightness(color_at(tab, middle(spot))) < 15 }
  for spot in cave.springs {
    expect is_clear_water(color_at(tab, middle(spot) + vec2(0.6, 0)))
  }
}

test "a sheep stands on the grass, and then wanders off" {
  set_time_limit(5m)
  tab = open_meadow()
  (first_place, _) = wildlife.sheep_pose(2, 0.4)
  look(tab)
  expect brightness(color_at(tab, first_place)) > 180
  wait(20s)
  look(tab)
  expect is_grass(color_at(tab, first_place))
}

test "a stone lies on the grass, and a dashed ring shows where to pour" {
  set_time_limit(5m)
  tab = open_meadow()
  look(tab)
  stone = color_at(tab, vec2(19.4, 14.8))
  expect stone.r >= stone.g > stone.b > 100

  along_ring =
    List.filled_by(5, k => middle(first_cave().sinkholes[1]) + shading.direction(F32(k) * 0.07) * 3)
  expect 1 <= along_ring.count(at => color_at(tab, at).b > 130) <= 4
}

test "the woods are orange in autumn" {
  set_time_limit(5m)
  tab = open_meadow("/?seed=4&meadow=bracken")
  look(tab)

  // Where the trees stand goes by the cave, so these are planted as the scene plants them.
  round = Expedition(:bracken, 4).round
  (mouths, season) = (land.mouths_of(round), weather.season_of(:bracken))
  var rng = random.new(Int(Level.bracken))
  _ = scenery.undergrowth(round.cave, mouths, season, edit rng)
  trees =
    scenery.woods(mouths, season, edit rng).filter(dab => dab.radius >= 1.5 and dab.opacity == 1)
  for crown in trees.map(tree => tree.at).filter(at => aiming.spot_under(at) is not none)[..2] {
    expect color_at(tab, crown).r > color_at(tab, crown).g + 60
  }
}

test "it's night on the moor, and the fireflies are out" {
  set_time_limit(5m)
  tab = open_meadow("/?seed=1&meadow=owl")
  look(tab)
  expect brightness(color_at(tab, vec2(13, 25))) < 90

  sky = Weather { season: weather.season_of(:owl), time: 0.3, pixel: 0.1 }
  sparks = air.drifters(sky, layout.camera_for(56, 40)).filter(dab => dab.opacity > 0.99)
  for spark in sparks[..3] { expect brightness(color_at(tab, spark.at)) > 160 }
}
