// Dye in the water on the surface. Each reading at a spring lets go a puff of color, which lingers
// in the pond and then drifts down the brook and the river.
import gpu
import graphics { Frame, Texture }
import shading { Camera2d, Quad, Rgba, Vec2, smoothstep, transparent, vec2 }
import ../rules/plume { detection_limit, ticks_per_second }
import ../rules/round { Round }
import ../rules/tracing { Trace }
import ./layout { along_brook, center_of, river_y }
import ./tints { tint }

const ticks_between_puffs = 4
const puff_seconds = 32
const lingering_seconds: F32 = 1.6
const cells_per_second: F32 = 2

data Puff { at: Vec2, radius: F32, tint: Rgba }

// A blurry picture of where the dye is. It spills over the banks, which makes the water glow.
pub data Stains { texture: Texture, camera: Camera2d }

pub fn Stains.at(self, place: Vec2) -> Rgba {
  @texture.sample((place - @camera.top_left) / @camera.size)
}

pub fn render(edit frame: Frame, camera: Camera2d, round: Round) -> Stains {
  puffs = gpu.Buffer.of(puffs_of(round))
  texture = frame.render_to_texture(256, 256, transparent, (edit pass) => {
    pass.camera = camera
    pass.draw_quads(
      puffs,
      :sum,
      puff => Quad.square(puff.at, puff.radius),
      (pixel, puff) => puff.tint
        * smoothstep(puff.radius, 0, (pixel.position_2d() - puff.at).length()),
    )
  })

  Stains { texture, camera }
}

pub fn seconds_in(ticks: Int) -> F32 { F32(ticks) / F32(ticks_per_second) }

fn puffs_of(round: Round) -> List<Puff> {
  var puffs = List<Puff>()
  for poured in round.traces {
    puffs.push(splash(poured, center_of(round.cave.sinkholes[poured.sinkhole])))
    for spring, spot in round.cave.springs { puffs += outflow(poured, spring, center_of(spot)) }
  }

  puffs
}

fn splash(poured: Trace, sinkhole: Vec2) -> Puff {
  seconds = seconds_in(poured.age)
  amount = 9 * smoothstep(3.5, 0.5, seconds).powi(2)
  Puff { at: sinkhole, radius: min(1.2 + seconds * 4, 3), tint: tint(poured.dye, amount) }
}

fn outflow(poured: Trace, spring: Size, mouth: Vec2) -> List<Puff> {
  readings = poured.readings(spring)
  var puffs = List<Puff>()
  for tick in 0..readings.size by ticks_between_puffs {
    seconds = seconds_in(poured.age - tick)
    if readings[tick] < detection_limit or seconds > puff_seconds { continue }
    amount = (F32(readings[tick]) / 90_000).pow(0.7) * smoothstep(puff_seconds, 0, seconds)
    puffs.push(Puff {
      at: downstream(mouth, max(seconds - lingering_seconds, 0) * cells_per_second),
      radius: min(0.8 + seconds * 3.5, 3.4),
      tint: tint(poured.dye, amount),
    })
  }

  puffs
}

fn downstream(spring: Vec2, distance: F32) -> Vec2 {
  brook_length = river_y(spring.x) - spring.y
  if distance < brook_length { return along_brook(spring, distance) }
  x = along_brook(spring, brook_length).x + distance - brook_length
  vec2(x, river_y(x))
}
