// What flies or falls over the meadow. The time alone says where each thing is.
import shading {
  Camera2d, Rgb, Vec2, direction, fract, noise, random, sin, smoothstep, srgb, vec2, white,
}
import ./dabs { Dab }
import ./layout { meadow_size }
import ./weather { Weather }

const wing_colors: [Rgb; 3] = [srgb(0xfff4c8), srgb(0xffa53c), srgb(0xffe45e)]
const firefly_light: Rgb = srgb(0xfff2a0)

pub fn drifters(sky: Weather, camera: Camera2d) -> List<Dab> {
  match sky.season.air {
    :butterflies => numbers(12).flat_map(number => butterfly(number, sky.time))
    :fireflies => numbers(60).flat_map(number => firefly(number, sky.time))
    :leaves => numbers(50).flat_map(number => leaf(number, sky, camera))
    :snow => numbers(260).flat_map(number => snowflake(number, sky.time, camera))
  }
}

fn numbers(count: Size) -> List<Int> { List.filled_by(count, k => k) }

fn butterfly(number: Int, time: F32) -> List<Dab> {
  at = flight_path(number, time)
  side = (flight_path(number, time + 0.3) - at).normalize_or_zero().perpendicular()
  spread = side * (0.04 + sin(time * 11 + F32(number)).abs() * 0.13)
  wing = Dab { at: at + spread, radius: 0.15, color: wing_colors[number % 3], glow: 0.8 }
  [wing.shadow(0.7), wing, Dab { ..wing, at: at - spread }]
}

fn flight_path(number: Int, time: F32) -> Vec2 {
  lane = F32(number) * 7
  roaming = vec2(noise(vec2(time * 0.03 + lane, lane)), noise(vec2(lane + 3, time * 0.04)))
  roaming * meadow_size + direction(time * 1.7 + lane) * 0.4
}

fn firefly(number: Int, time: F32) -> List<Dab> {
  opacity = smoothstep(-0.3, 0.8, sin(time * 1.1 + F32(number) * 2.4))
  spark = Dab {
    at: flight_path(number, time * 0.5),
    radius: 0.09,
    color: firefly_light,
    opacity,
    glow: 1,
  }

  [Dab { ..spark, blur: 0.7, opacity: opacity * 0.25 }, spark]
}

fn leaf(number: Int, sky: Weather, camera: Camera2d) -> List<Dab> {
  (at, span) = (blown(number, sky.time * 1.6, camera), direction(sky.time * 2 + F32(number)) * 0.22)
  color = sky.season.leaves.mix(sky.season.leaf_tips, random(number)) * 1.3
  Dab { at, span, radius: 0.13, color }.with_shadow(0.5)
}

fn snowflake(number: Int, time: F32, camera: Camera2d) -> List<Dab> {
  radius = 0.05 + random(number) * 0.09
  [Dab { at: blown(number, time, camera), radius, color: white, blur: 0.04, glow: 1 }]
}

// The wind carries a thing across the picture, and it comes back in on the other side.
fn blown(number: Int, time: F32, camera: Camera2d) -> Vec2 {
  start = vec2(random(number + 1000), random(number + 2000))
  travel = vec2(1.2, 0.7) * (time * (0.6 + random(number))) + direction(time + F32(number)) * 0.5
  camera.top_left + (start + travel / camera.size).map(fract) * camera.size
}
