// The picture of what's under the meadow: limestone, and the channels that run through it.
import gpu
import graphics { Frame, RenderPass, Texture }
import shading {
  Camera2d, Quad, Rgb, Rgba, Vec2, fract, noise, smoothstep, srgb, transparent, vec2,
}
import ../rules/cave { Cave }
import ../rules/round { Round }
import ./hollows { Dyes, Hollow, Tile }
import ./tints { cover_of, hue_of }
import ./weather { Weather, rough_noise, shadow_direction }

const dark_rock: Rgb = srgb(0x0c0d14)
const pale_rock: Rgb = srgb(0x2e2c3a)
const flowstone: Rgb = srgb(0x857a70)
const running_water: Rgb = srgb(0x1f4c68)
const still_water: Rgb = srgb(0x10305a)
const pebble_color: Rgb = srgb(0xb09c7c)

pub type Caverns { tiles: gpu.Buffer<Tile>, cells: gpu.Buffer<Hollow> }

pub fn Caverns.new(cave: Cave) -> Caverns {
  Caverns {
    tiles: gpu.Buffer.of(hollows.tiles_of(cave)),
    cells: gpu.Buffer.of(hollows.of_cave(cave)),
  }
}

// Later channels are drawn over earlier ones, which shows that they cross at different depths.
pub fn Caverns.render(
  self,
  edit frame: Frame,
  camera: Camera2d,
  round: Round,
  sky: Weather,
) -> Texture {
  dyes = gpu.Buffer.of(hollows.tints_of(round))
  frame.render_to_texture(frame.width, frame.height, transparent, (edit pass) => {
    pass.camera = camera
    pass.fill(pixel => rock_at(pixel.position_2d()))
    @paint_glow(edit pass, dyes)
    pass.draw_quads(
      @tiles,
      :alpha,
      tile => Quad.square(tile.center, 0.5),
      (pixel, tile) => {
        (hollow, both) = blend(tile, pixel.position_2d(), @cells, dyes)
        dye = mingled(both, pixel.position_2d(), hollow, sky.time)
        channel_at(pixel.position_2d(), hollow, dye, sky)
      },
    )
  })
}

// Each dyed cell lights the rock around it.
fn Caverns.paint_glow(self, edit pass: RenderPass, dyes: gpu.Buffer<Dyes>) {
  pass.draw_quads(
    @tiles,
    :add,
    tile => Quad.square(
      tile.center,
      if dyes.items()[tile.own_cell()].total().a > 0 { 3.5 } else { 0 },
    ),
    (pixel, tile) => {
      dye = dyes.items()[tile.own_cell()].total()
      nearness = smoothstep(0.5, 0, (pixel.uv - 0.5).length())
      hue_of(dye).with_alpha(cover_of(dye) * nearness * nearness * 0.09)
    },
  )
}

// Limestone lies in thin beds, which show as contours.
fn rock_at(at: Vec2) -> Rgb {
  height = rough_noise(at * 0.07 + 9)
  bed = fract(height * 16)
  ledge = smoothstep(0, 0.08, bed) * (1 - bed)
  dark_rock.mix(pale_rock, height * 0.4 + ledge * 0.25 + noise(at * 5) * 0.1)
}

fn blend(
  tile: Tile,
  at: Vec2,
  cells: gpu.Buffer<Hollow>,
  dyes: gpu.Buffer<Dyes>,
) -> (Hollow, Dyes) {
  var hollow = Hollow {}, first = transparent, second = transparent
  for k in 0..9 {
    center = tile.center + vec2(F32(k % 3 - 1), F32(k / 3 - 1))
    weight = smoothstep(1.5, 0, (at - center).length())
    hollow += cells.items()[tile.around[k]] * weight
    first += dyes.items()[tile.around[k]].first * weight
    second += dyes.items()[tile.around[k]].second * weight
  }

  total = max(hollow.openness, 1e-4)
  (
    Hollow { ..hollow / total, openness: hollow.openness },
    Dyes { first: first / total, second: second / total },
  )
}

// Two streams' dyes run side by side in streaks. Evenly mixed, they would pass for a third dye.
fn mingled(dyes: Dyes, at: Vec2, hollow: Hollow, time: F32) -> Rgba {
  if dyes.first.a < 1e-3 or dyes.second.a < 1e-3 { return dyes.total() }
  swirl = drifting_noise(at * 0.6 + 17, vec2(hollow.east, hollow.south) * 0.6, time)
  share = 0.01 + smoothstep(0.42, 0.58, swirl) * 0.98
  streak = dyes.first * (1 - share) + dyes.second * share
  streak * (dyes.total().a / streak.a)
}

// From the outside in, there's a shadow, a wall that's lit by the dye, and then the water.
fn channel_at(at: Vec2, hollow: Hollow, dye: Rgba, sky: Weather) -> Rgba {
  // A stronger flow has worn a wider passage, so its water reaches to a lower openness.
  waterline = 0.92 - hollow.flow * 0.018
  depth = hollow.openness * (0.8 + noise(at * 1.7) * 0.5) / waterline
  lamplight = hue_of(dye) * cover_of(dye) + 0.45
  wall = flowstone * lamplight * (0.5 + noise(at * 5) * 0.6) * smoothstep(0.3, 0.42, depth)

  var water = water_at(at, hollow, dye, sky.time)
  if hollow.gravel > 0.01 {
    water = with_pebbles(water, at, hollow.gravel, lamplight, sky)
  }

  bank = wall * smoothstep(1.25, 0.5, depth)
  bank.mix(water, smoothstep(0.9, 1, depth)).with_alpha(smoothstep(0, 0.3, depth))
}

fn water_at(at: Vec2, hollow: Hollow, dye: Rgba, time: F32) -> Rgb {
  eddies = noise(at * 0.7 + shading.direction(noise(at * 0.35) * 9 + time * 0.5) * 0.9)
  streaks = drifting_noise(at, vec2(hollow.east, hollow.south), time)
  ripples = shading.mix(streaks, eddies, hollow.pool * 0.9)
  glint = (1 - (eddies - 0.5).abs() * 2).powi(14) * hollow.pool
  clear = running_water.mix(still_water, hollow.pool * 0.85) * (0.35 + ripples * 1.1 + glint)
  swirled = dye * (0.3 + ripples * ripples * 2.4)
  clear.mix(hue_of(dye) * (0.65 + ripples * 0.6), cover_of(swirled))
}

// Noise that's carried by a current would soon be stretched thin, so two layers take turns.
fn drifting_noise(at: Vec2, current: Vec2, time: F32) -> F32 {
  (first, second) = (fract(time * 1.5) - 0.5, fract(time * 1.5 + 0.5) - 0.5)
  shading.mix(
    rough_noise((at - current * first) * 1.5),
    rough_noise((at - current * second) * 1.5 + 31),
    first.abs() * 2,
  )
}

// Small pebbles lie between large ones. Each size is on a grid of its own, turned and warped.
fn with_pebbles(water: Rgb, at: Vec2, amount: F32, light: Rgb, sky: Weather) -> Rgb {
  var color = water
  for layer in 0..2 {
    scale = 2.6 - F32(layer) * 1.2
    place = at.rotate(shading.direction(scale)) * scale + noise(at * 1.3) * 0.5
    luck = noise(place.map(shading.floor) * 7)
    offset = place.map(fract) - 0.5
    radius = (0.2 + luck * 0.27) * smoothstep(0.1, 0.7, amount)
    shade = max(0.45 + fract(luck * 9) * 0.6 - offset.dot(shadow_direction) * 1.2, 0)
    color = color.mix(
      pebble_color * (light * 0.6 + 0.2) * shade,
      sky.inside((offset.length() - radius) / scale),
    )
  }

  color
}
