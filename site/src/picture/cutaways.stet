// The openings through which the player sees underground.
import gpu
import graphics { RenderPass, Texture }
import shading { Quad, Rgb, Rgba, Vec2, noise, sin, smoothstep, srgb }
import ./weather { Weather, shadow_direction }

const soil: Rgb = srgb(0x7a5a3a)

pub data Hole { at: Vec2, radius: F32 }

pub fn paint_holes(edit pass: RenderPass, holes: [Hole], below: Texture, sky: Weather) {
  pass.draw_quads(
    gpu.Buffer.of(holes),
    :alpha,
    hole => Quad.square(hole.at, hole.radius + 1),
    (pixel, hole) => hole.color_at(
      pixel.position_2d(),
      below.load(pixel.column(), pixel.row()).rgb(),
      sky,
    ),
  )
}

// A ring of spoil lies around the hole, and its far wall shows the layers of the soil.
fn Hole.color_at(self, at: Vec2, below: Rgb, sky: Weather) -> Rgba {
  offset = at - @at
  (past_lip, crumbs) = (offset.length() - @radius, noise(at * 4))
  past_floor = (offset - shading.vec2(0, 0.25)).length() - @radius + 0.2
  facing = offset.normalize_or_zero().dot(shadow_direction)
  wall = soil * (0.15 + past_floor * 0.7 + sin(past_lip * 40) * 0.05)
  spoil = soil * (0.8 + crumbs * 0.5 + facing * (0.2 - past_lip)) * sky.light_at(at)
  below
    .mix(wall, sky.inside(-past_floor))
    .mix(spoil, sky.inside(-past_lip))
    .with_alpha(smoothstep(0.36, 0.28, past_lip - crumbs * 0.3))
}
