// The player's equipment, as it's seen on the meadow.
import shading { Rgb, Vec2, direction, fract, smoothstep, srgb, vec2, white }
import ../rules/round { Round }
import ./dabs { Dab }
import ./layout { center_of, dam_site }
import ./stains { seconds_in }
import ./tints

const glass: Rgb = srgb(0xdcefee)
const timber: Rgb = srgb(0xa9743f)
const pouring_seconds: F32 = 2.2

pub fn in_use(round: Round) -> List<Dab> {
  var dabs = round.dams.flat_map(k => dam(dam_site(center_of(round.cave.sinkholes[k]))))
  for poured in round.traces {
    sinkhole = center_of(round.cave.sinkholes[poured.sinkhole])
    dabs += pouring_bottle(sinkhole, tints.color_of(poured.dye), seconds_in(poured.age))
  }

  dabs
}

// Three logs lie across the stream, with a post at each end.
fn dam(site: Vec2) -> List<Dab> {
  var dabs = List<Dab>()
  for k in reverse 0..3 {
    span = direction(F32(k - 1) * 0.03) * (4.8 - F32(k) * 0.5)
    at = site + vec2(0, F32(k - 1) * 0.42) - span / 2
    dabs += Dab { at, span, radius: 0.26, color: timber, relief: 0.6, glow: 0.3 }.with_shadow(0.25)
  }

  for offset in [vec2(-1.5, 0.75), vec2(1.5, 0.75)] {
    dabs += Dab { at: site + offset, radius: 0.26, color: timber * 1.7, glow: 0.3 }.with_shadow(0.2)
  }

  dabs
}

// A bottle tips over the sinkhole, empties, and fades away.
fn pouring_bottle(sinkhole: Vec2, color: Rgb, seconds: F32) -> List<Dab> {
  if seconds > pouring_seconds { return [] }
  (lip, to_base) = (sinkhole + vec2(1, -1.7), direction(0.2 - smoothstep(0, 0.9, seconds) * 0.8))
  (shoulder, fullness) = (lip + to_base * 1.3, smoothstep(1.7, 0, seconds))
  opacity = smoothstep(pouring_seconds, 1.6, seconds)
  neck = Dab { at: lip, span: to_base, radius: 0.26, color: glass, opacity, relief: 0.3, glow: 1 }
  body = Dab { ..neck, at: shoulder, span: to_base * 1.3, radius: 0.7 }
  liquid = Dab { ..body, span: body.span * fullness, radius: 0.55, color }
  glint = Dab { ..body, at: shoulder - vec2(0.15, 0.35), radius: 0.07, color: white }
  drops = List.filled_by(10, k => {
    fall = fract(seconds * 2 + F32(k) / 10)
    at = lip + (sinkhole - lip) * vec2(fall, fall * fall)
    Dab { at, radius: 0.08 + fullness.sqrt() * 0.16, color, opacity, glow: 1 }
  })

  drops + [body.shadow(1), neck, body, Dab { ..neck, radius: 0.13, color }, liquid, glint]
}
