// The openings through which the player sees underground.
import gpu
import graphics { RenderPass, Texture }
import shading { Quad, Rgb, Rgba, Vec2, noise, sin, smoothstep, srgb }
import ./land { Mouth }
import ./layout { meadow_size }
import ./weather { Weather, shadow_direction }

const soil: Rgb = srgb(0x7a5a3a)
const shimmer: Rgb = srgb(0xb8ffa0)

// A test hole as it's drawn, which widens from nothing.
pub data Opening { at: Vec2, radius: F32 }

pub fn paint_holes(edit pass: RenderPass, holes: [Opening], below: Texture, sky: Weather) {
  pass.draw_quads(
    gpu.Buffer.of(holes),
    :alpha,
    hole => Quad.square(hole.at, hole.radius + 1),
    (pixel, hole) => hole.color_at(
      pixel.position_2d(),
      below.load(pixel.column(), pixel.row()).rgb(),
      sky,
    ),
  )
}

// A ring of spoil lies around the hole, and its far wall shows the layers of the soil.
fn Opening.color_at(self, at: Vec2, below: Rgb, sky: Weather) -> Rgba {
  offset = at - @at
  (past_lip, crumbs) = (offset.length() - @radius, noise(at * 4))
  past_floor = (offset - shading.vec2(0, 0.25)).length() - @radius + 0.2
  facing = offset.normalize_or_zero().dot(shadow_direction)
  wall = soil * (0.15 + past_floor * 0.7 + sin(past_lip * 40) * 0.05)
  spoil = soil * (0.8 + crumbs * 0.5 + facing * (0.2 - past_lip)) * sky.light_at(at)
  below
    .mix(wall, sky.inside(-past_floor))
    .mix(spoil, sky.inside(-past_lip))
    .with_alpha(smoothstep(0.36, 0.28, past_lip - crumbs * 0.3))
}

// The ground is transparent out to `reach` cells from the middle of the meadow. A ghost of it
// stays, and so does all of the water on the surface.
pub fn paint_transparency(
  edit pass: RenderPass,
  reach: F32,
  below: Texture,
  mouths: gpu.Buffer<Mouth>,
) {
  pass.fill_with_alpha(:alpha, pixel => {
    at = pixel.position_2d()
    behind_front = reach - (at - meadow_size / 2).length() - noise(at * 0.3) * 4
    dryness = smoothstep(-0.15, 0.15, land.distance_to_water(at, mouths.items()))
    color = below.load(pixel.column(), pixel.row()).rgb()
      + shimmer * smoothstep(3, 0, behind_front).powi(4)
    color.with_alpha(0.975 * dryness * smoothstep(0, 0.6, behind_front))
  })
}
