// The season, the light and the wind, which everything on the surface shares.
import shading { Rgb, Vec2, noise, rgb, smoothstep, srgb, vec2 }
import ../rules/levels { Level }

pub type Air = butterflies | leaves | snow | fireflies

pub data Season {
  deep_grass: Rgb,
  pale_grass: Rgb,
  leaves: Rgb,
  leaf_tips: Rgb,
  petals: Rgb,
  light: Rgb,
  air: Air,
}

pub fn season_of(level: Level) -> Season {
  colors = Palette.all[Int(level)]
  Season {
    deep_grass: srgb(colors.deep_grass),
    pale_grass: srgb(colors.pale_grass),
    leaves: srgb(colors.leaves),
    leaf_tips: srgb(colors.tips),
    petals: srgb(colors.petals),
    light: srgb(colors.light) * 1.06,
    air: colors.air,
  }
}

// There's a row for each level, in the same order.
table Palette | deep_grass: u32 | pale_grass: u32 | leaves: u32 | tips: u32 | petals: u32
    | light: u32 | air: Air {
  spring | 0x3b6f3f | 0x93ad58 | 0x25573a | 0x7fae4c | 0xffd94a | 0xfffbf0 | :butterflies
  summer | 0x66823b | 0xd2bc68 | 0x224d30 | 0x5f9440 | 0xe8452c | 0xfff8ea | :butterflies
  autumn | 0x56612f | 0xb58a48 | 0x8a3420 | 0xf0a030 | 0xb57ad0 | 0xfff2e3 | :leaves
  winter | 0x9db4c4 | 0xf2f6fa | 0x27474a | 0xb9d0d4 | 0xc23a3a | 0xf2f4f9 | :snow
  night  | 0x3b6f4f | 0x93ad78 | 0x25573a | 0x7fae6c | 0xffffff | 0x7089c6 | :fireflies
}

// The way that shadows fall.
pub const shadow_direction: Vec2 = vec2(0.6, 0.8)

// `pixel` is the width of one pixel, in cells.
pub data Weather { season: Season, time: F32, pixel: F32 }

// Clouds drift over, and leave bluish shadows.
pub fn Weather.light_at(self, at: Vec2) -> Rgb {
  cloud = smoothstep(0.55, 0.8, noise(at * 0.05 - vec2(0.03, 0.008) * @time))
  @season.light.mix(@season.light * rgb(0.66, 0.72, 0.86), cloud)
}

// How hard the wind is blowing, from 0 to 1.
pub fn Weather.gust_at(self, at: Vec2) -> F32 {
  noise(vec2(at.x * 0.2 + at.y * 0.08 - @time * 0.6, at.y * 0.11))
}

// Goes from 1 inside a shape to 0 outside it, given the distance past its edge.
pub fn Weather.inside(self, distance: F32) -> F32 { smoothstep(@pixel, -@pixel, distance) }

// Noise with detail at three sizes, from 0 to 1. Each is turned, to hide the noise's own grid.
pub fn rough_noise(at: Vec2) -> F32 {
  turned = at.rotate(vec2(0.8, 0.6))
  noise(turned) * 0.55 + noise(at * 2.1 + 17) * 0.3 + noise(turned * 4.7 + 5) * 0.15
}
