// The player's equipment, as it's seen on the meadow.
import shading { Rgb, Vec2, direction, fract, smoothstep, srgb, vec2, white }
import ./dabs { Dab }
import ./layout { center_of }
import ./stains { seconds_in }
import ./tints
import ../rules/round { Round }

const glass: Rgb = srgb(0xdcefee)
const pouring_seconds: F32 = 2.2

pub fn in_use(round: Round) -> List<Dab> {
  var dabs = List<Dab>()
  for poured in round.traces {
    sinkhole = center_of(round.cave.sinkholes[poured.sinkhole])
    dabs += pouring_bottle(sinkhole, tints.color_of(poured.dye), seconds_in(poured.age))
  }

  dabs
}

// A bottle tips over the sinkhole, empties, and fades away.
fn pouring_bottle(sinkhole: Vec2, color: Rgb, seconds: F32) -> List<Dab> {
  if seconds > pouring_seconds { return [] }
  (lip, to_base) = (sinkhole + vec2(1, -1.7), direction(0.2 - smoothstep(0, 0.9, seconds) * 0.8))
  (shoulder, fullness) = (lip + to_base * 1.3, smoothstep(1.7, 0, seconds))
  opacity = smoothstep(pouring_seconds, 1.6, seconds)
  neck = Dab { at: lip, span: to_base, radius: 0.26, color: glass, opacity, relief: 0.3, glow: 1 }
  body = Dab { ..neck, at: shoulder, span: to_base * 1.3, radius: 0.7 }
  liquid = Dab { ..body, span: body.span * fullness, radius: 0.55, color }
  glint = Dab { ..body, at: shoulder - vec2(0.15, 0.35), radius: 0.07, color: white }
  drops = List.filled_by(10, k => {
    fall = fract(seconds * 2 + F32(k) / 10)
    at = lip + (sinkhole - lip) * vec2(fall, fall * fall)
    Dab { at, radius: 0.08 + fullness.sqrt() * 0.16, color, opacity, glow: 1 }
  })

  drops + [body.shadow(1), neck, body, Dab { ..neck, radius: 0.13, color }, liquid, glint]
}
