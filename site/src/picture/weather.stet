// The season, the light and the wind, which everything on the surface shares.
import shading { Rgb, Vec2, noise, rgb, smoothstep, srgb, vec2 }
import ../rules/levels { Level }

pub data Season {
  deep_grass: Rgb,
  pale_grass: Rgb,
  leaves: Rgb,
  leaf_tips: Rgb,
  petals: Rgb,
  light: Rgb,
}

fn season(grass: (u32, u32), trees: (u32, u32), petals: u32, light: Rgb) -> Season {
  Season {
    deep_grass: srgb(grass.0),
    pale_grass: srgb(grass.1),
    leaves: srgb(trees.0),
    leaf_tips: srgb(trees.1),
    petals: srgb(petals),
    light,
  }
}

pub table season_of(level: Level) -> Season {
  :cowslip => season((0x3b6f3f, 0x93ad58), (0x25573a, 0x7fae4c), 0xffd94a, rgb(1.06, 1.02, 0.92))
  :hay     => season((0x66823b, 0xd2bc68), (0x224d30, 0x5f9440), 0xe8452c, rgb(1.08, 1, 0.88))
  :bracken => season((0x56612f, 0xb58a48), (0x8a3420, 0xf0a030), 0xb57ad0, rgb(1.08, 0.94, 0.82))
  :frost   => season((0x8aa5ab, 0xe9eff2), (0x27474a, 0xb9d0d4), 0xc23a3a, rgb(0.95, 0.96, 1))
  :owl     => season((0x3b6f4f, 0x93ad78), (0x25573a, 0x7fae6c), 0xffffff, rgb(0.16, 0.24, 0.56))
}

// The way that shadows fall.
pub const shadow_direction: Vec2 = vec2(0.6, 0.8)

// `pixel` is the width of one pixel, in cells.
pub data Weather { season: Season, time: F32, pixel: F32 }

// Clouds drift over, and leave bluish shadows.
pub fn Weather.light_at(self, at: Vec2) -> Rgb {
  cloud = smoothstep(0.55, 0.8, noise(at * 0.05 - vec2(0.03, 0.008) * @time))
  @season.light.mix(@season.light * rgb(0.66, 0.72, 0.86), cloud)
}

// How hard the wind is blowing, from 0 to 1.
pub fn Weather.gust_at(self, at: Vec2) -> F32 {
  noise(vec2(at.x * 0.2 + at.y * 0.08 - @time * 0.6, at.y * 0.11))
}

// Goes from 1 inside a shape to 0 outside it, given the distance past its edge.
pub fn Weather.inside(self, distance: F32) -> F32 { smoothstep(@pixel, -@pixel, distance) }

// Noise with detail at three sizes, from 0 to 1. Each is turned, to hide the noise's own grid.
pub fn rough_noise(at: Vec2) -> F32 {
  turned = at.rotate(vec2(0.8, 0.6))
  noise(turned) * 0.55 + noise(at * 2.1 + 17) * 0.3 + noise(turned * 4.7 + 5) * 0.15
}
