// The sheep. They have no state, since the time alone says where each one is.
import shading { Rgb, Vec2, direction, fract, random, sin, smoothstep, srgb, vec2 }
import ./cutaways { Opening }
import ./dabs { Dab }

const wool: Rgb = srgb(0xeee8d8)
const sheep_skin: Rgb = srgb(0x35302e)

pub fn flock(time: F32, holes: [Opening]) -> List<Dab> {
  var dabs = List<Dab>()
  for number in 0..6 { dabs += sheep(number, time, holes) }
  dabs
}

// Where a sheep is, and the way it faces. Each ambles around a circle, and often stops to graze.
pub fn sheep_pose(number: Int, time: F32) -> (Vec2, Vec2) {
  pasture = vec2(9 + F32(number) * 7.6, 17 + random(number + 3) * 6)
  stages = time * 0.07 + random(number) * 30
  outward = direction((stages.floor() + smoothstep(0, 0.4, fract(stages))) * 0.8)
  (pasture + outward * 3.2, outward.perpendicular())
}

fn keep_clear(wanted: Vec2, holes: [Opening]) -> Vec2 {
  var at = wanted
  for hole in holes {
    away = at - hole.at
    at += away.normalize_or_zero() * max(hole.radius * 1.45 - away.length(), 0)
  }

  at
}

fn sheep(number: Int, time: F32, holes: [Opening]) -> List<Dab> {
  (wanted, forward) = sheep_pose(number, time)
  at = keep_clear(wanted, holes)
  gaze = forward.rotate(direction(sin(time * 1.3 + F32(number) * 2) * 0.35))
  (neck, side) = (at + forward * 0.68, gaze.perpendicular())
  ears = Dab {
    at: neck + gaze * 0.08 - side * 0.3,
    span: side * 0.6,
    radius: 0.07,
    color: sheep_skin,
  }

  head = Dab { at: neck, span: gaze * 0.3, radius: 0.18, color: sheep_skin, relief: 0.5 }
  fleece = Dab { at, radius: 0.5, color: wool, lobes: 9, notch: 0.16, relief: 0.25 }
  [
    Dab { ..fleece, at: at - forward * 0.25, span: forward * 0.6 }.shadow(0.25),
    ears,
    head,
    Dab { ..fleece, at: at - forward * 0.28 },
    Dab { ..fleece, at: at + forward * 0.24 },
    fleece,
  ]
}
