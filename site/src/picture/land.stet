// The surface of the meadow: its grass, brooks, sinkholes, springs and river.
import gpu
import shading { Rgb, Vec2, noise, rgb, sin, smoothstep, srgb, vec2 }
import ../rules/round { Round }
import ./layout { along_brook, center_of, dam_site, river_radius, river_y }
import ./stains { Stains }
import ./tints { cover_of, hue_of }
import ./weather { Weather, rough_noise, shadow_direction }

const earth: Rgb = srgb(0x5c4a35)
const shingle: Rgb = srgb(0xc4b795)
const shallows: Rgb = srgb(0x6f9fa0)
const deeps: Rgb = srgb(0x24566e)
const foam: Rgb = srgb(0xe2f2f2)

// A sinkhole or a spring. `flow` is its brook's, in liters a second. `flood` goes from 0 to 1 as
// water backs up behind a dam.
pub data Mouth { at: Vec2, is_spring: Bool, flow: F32, flood: F32 = 0 }

pub fn Mouth.ease_toward(edit self, goal: Mouth, fraction: F32) {
  @flow += (goal.flow - @flow) * fraction
  @flood += (goal.flood - @flood) * fraction
}

pub fn mouths_of(round: Round) -> List<Mouth> {
  var mouths = List<Mouth>()
  for k, spot in round.cave.sinkholes {
    flow = F32(round.cave.stream_flow(k, round.dams))
    flood: F32 = if round.dams.has(k) { 1 } else { 0 }
    mouths.push(Mouth { at: center_of(spot), is_spring: false, flow, flood })
  }

  for k, spot in round.cave.springs {
    flow = F32(round.cave.spring_flow(k, round.dams))
    mouths.push(Mouth { at: center_of(spot), is_spring: true, flow })
  }

  mouths
}

// How far a place is from this mouth's pond and brook. It's negative in the water.
fn Mouth.shore_distance(self, at: Vec2) -> F32 {
  south = if @is_spring { (at.y - @at.y).clamp(0, 37.5 - @at.y) } else { min(at.y - @at.y, 0) }

  brook = (at - along_brook(@at, south)).length() - @flow.sqrt() * 0.14
  natural = blend_shapes(brook, (at - @at).length() - @pond_radius(at))
  if @flood > 0 { blend_shapes(natural, @reservoir_distance(at)) } else { natural }
}

fn Mouth.reservoir_distance(self, at: Vec2) -> F32 {
  dam = dam_site(@at)
  max((at - dam + vec2(0, 1.3)).length() - @flood * (1.8 + noise(at * 0.5)), at.y - dam.y + 0.2)
}

// A spring's pond has bays, and shrinks with its flow.
fn Mouth.pond_radius(self, toward: Vec2) -> F32 {
  if @is_spring { 0.4 + @flow.sqrt() * 0.3 + noise(toward * 0.45) * 1.1 } else { 1.35 }
}

fn river_distance(at: Vec2) -> F32 { (at.y - river_y(at.x)).abs() - river_radius }

pub fn distance_to_water(at: Vec2, mouths: [Mouth]) -> F32 {
  var distance = river_distance(at)
  for mouth in mouths { distance = min(distance, mouth.shore_distance(at)) }
  distance
}

// The lesser of two distances, rounded off where they're alike so that two shapes flow together.
fn blend_shapes(a: F32, b: F32) -> F32 {
  overlap = max(1 - (a - b).abs(), 0)
  min(a, b) - overlap * overlap * 0.25
}

// What's around a place: the distance to water, and the offsets from the nearest of each mouth.
data Surroundings { shore: F32, from_sinkhole: Vec2, from_spring: Vec2 }

fn look_around(at: Vec2, mouths: gpu.Buffer<Mouth>) -> Surroundings {
  var shore = river_distance(at)
  var from_sinkhole = vec2(99, 0), from_spring = vec2(99, 0)
  for mouth in mouths.items() {
    offset = at - mouth.at
    if offset.x.abs() > 6 { continue }
    shore = blend_shapes(shore, mouth.shore_distance(at))
    if mouth.is_spring {
      if offset.length() < from_spring.length() { from_spring = offset }
    } else if offset.length() < from_sinkhole.length() {
      from_sinkhole = offset
    }
  }

  Surroundings { shore: shore + (noise(at * 1.4) - 0.5) * 0.22, from_sinkhole, from_spring }
}

pub fn color_at(at: Vec2, mouths: gpu.Buffer<Mouth>, stains: Stains, sky: Weather) -> Rgb {
  around = look_around(at, mouths)
  var color = with_banks(with_bowl(grass_at(at, sky), at, around.from_sinkhole), at, around.shore)
  glow = stains.at(at) * smoothstep(1.6, 0, around.shore)
  color = color * sky.light_at(at) + hue_of(glow) * (cover_of(glow) * 0.16)
  if around.shore < sky.pixel {
    color = color.mix(water_at(at, around, stains, sky), sky.inside(around.shore))
  }

  throat = smoothstep(0.3, 1.05, around.from_sinkhole.length())
  color * throat
}

fn grass_at(at: Vec2, sky: Weather) -> Rgb {
  height = rough_noise(at * 0.085)
  sunward_slope = rough_noise((at + shadow_direction * 0.6) * 0.085) - height
  gust = sky.gust_at(at)
  blades = noise(vec2(at.x * 8 + at.y * 2 - gust * 1.2, at.y * 2.6))
  paleness = smoothstep(0.1, 0.95, height + (noise(at * 0.9) - 0.5) * 0.14 + (blades - 0.5) * 0.2)
  sky.season.deep_grass.mix(sky.season.pale_grass, paleness)
    * (0.92 + sunward_slope * 4 + gust * gust * 0.22)
}

// The ground steps down to a sinkhole in terraces, which are lit on the side that faces the sun.
fn with_bowl(grass: Rgb, at: Vec2, offset: Vec2) -> Rgb {
  radius = offset.length() + (noise(at * 0.8) - 0.5) * 0.6
  steepness = smoothstep(4.1, 2.6, radius) * (0.75 + sin(radius * 9) * 0.25)
  facing = offset.normalize_or_zero().dot(shadow_direction)
  grass.mix(earth, smoothstep(2.9, 1.9, radius)) * (1 + steepness * (facing * 0.55 - 0.2))
}

fn with_banks(ground: Rgb, at: Vec2, shore: F32) -> Rgb {
  damp = ground.mix(ground * rgb(0.5, 0.68, 0.62), smoothstep(1.6, 0.1, shore))
  beach = noise(at * 0.35) * 1.1 - 0.35
  pebbles = shingle * (0.6 + noise(at * 7) * 0.5) * (0.55 + smoothstep(0, 0.16, shore) * 0.45)
  cut_bank = damp.mix(earth * 0.5, smoothstep(0.22, 0.08, shore))
  cut_bank.mix(pebbles, smoothstep(beach + 0.08, beach - 0.04, shore))
}

fn water_at(at: Vec2, around: Surroundings, stains: Stains, sky: Weather) -> Rgb {
  ripples = ripples_at(at, around, sky.time)
  body = shallows.mix(deeps, smoothstep(0.1, -0.9, around.shore)) * (0.8 + ripples * 0.4)
  clear = body.mix(foam, smoothstep(0.55, 0.95, ripples) * 0.22) * sky.light_at(at)

  // The ripples draw the dye out into streaks.
  dye = stains.at(at) * (0.35 + ripples * ripples * 2.6)
  clear.mix(hue_of(dye) * (0.72 + ripples * 0.4), cover_of(dye))
}

// Ripples run down the brooks and the river, spiral into sinkholes, and spread out from springs.
fn ripples_at(at: Vec2, around: Surroundings, time: F32) -> F32 {
  across_river = at.y - river_y(at.x)
  brook = rough_noise(vec2(at.x * 2.4, (at.y - time * 2.4) * 0.8))
  river = rough_noise(vec2((at.x - time * 2) * 0.5, across_river * 2))
  running = shading.mix(brook, river, smoothstep(-2, -1, across_river))

  (inward, outward) = (around.from_sinkhole.length(), around.from_spring.length())
  spiral = sin(around.from_sinkhole.y.atan2(around.from_sinkhole.x) * 3 + inward * 8 + time * 5)
  rings = sin(outward * 9 - time * 3.5 + running * 4)
  running
    + (spiral * 0.4 + 0.5 - running) * smoothstep(1.9, 1.2, inward)
    + (rings * 0.3 + 0.5 - running) * smoothstep(2.3, 0.6, outward)
}
