// Everything that stands on the meadow is painted with dabs: strokes with round ends, which can be
// lobed, domed or blurred. A tree is a heap of them, and so is a sheep.
import gpu
import graphics { RenderPass }
import shading { Quad, Rgb, Rgba, Vec2, cos, noise, rgb, saturate, sin, smoothstep, vec2 }
import ./weather { Weather, shadow_direction }

pub data Dab {
  at: Vec2,
  radius: F32,
  color: Rgb,
  // From `at` to the stroke's other end.
  span: Vec2 = Vec2.zero(),
  opacity: F32 = 1,
  // The edge has this many bumps, with notches between them that are this fraction deep.
  lobes: F32 = 0,
  notch: F32 = 0,
  // How strongly it's shaded as a dome.
  relief: F32 = 0,
  blur: F32 = 0,
  // How far a gust of wind moves it.
  sway: F32 = 0,
  // At 1, it keeps its own color in shadow and at night.
  glow: F32 = 0,
}

// The shadow that this dab casts from a height.
pub fn Dab.shadow(self, height: F32) -> Dab {
  Dab {
    ..self,
    at: @at + shadow_direction * height,
    color: rgb(0.005, 0.015, 0.03),
    opacity: 0.5 * @opacity,
    blur: 0.06 + height * 0.2,
  }
}

pub fn Dab.with_shadow(self, height: F32) -> List<Dab> { [@shadow(height), self] }

pub fn paint(edit pass: RenderPass, dabs: gpu.Buffer<Dab>, sky: Weather) {
  pass.draw_quads(
    dabs,
    :alpha,
    dab => Quad.stroke(
      dab.at,
      // A stroke needs some length to have a direction.
      dab.at + dab.span + vec2(0.001, 0),
      dab.radius + dab.blur + dab.sway + sky.pixel,
    ),
    (pixel, dab) => dab.color_at(pixel.position_2d(), sky),
  )
}

fn Dab.color_at(self, at: Vec2, sky: Weather) -> Rgba {
  lean = vec2(@sway * sky.gust_at(@at) * (0.6 + sin(sky.time * 2.2 + @at.y * 3) * 0.4), 0)
  from_start = at - lean - @at
  offset = from_start - @span * saturate(from_start.dot(@span) / max(@span.length_squared(), 1e-6))
  angle = offset.y.atan2(offset.x + 1e-6) + @at.x * 7
  radius = @radius * (1 - @notch * (1 - cos(angle * @lobes / 2).abs()))

  sunward = -offset.dot(shadow_direction) / radius
  shade = max(1 + @relief * (sunward + (noise((at - @at) * 5) - 0.5) * 0.7), 0)
  light = sky.light_at(at).mix(shading.white, @glow)
  edge = sky.pixel * 0.7 + @blur
  (@color * light * shade).with_alpha(@opacity * smoothstep(edge, -edge, offset.length() - radius))
}
