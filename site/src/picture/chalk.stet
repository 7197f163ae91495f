// What's drawn over the meadow: the player's lines, and rings around where a tool can be used or,
// in the replay, around each junction.
import math { tau }
import shading { Rgb, Vec2, direction, srgb, white }
import ../rules/channel { Ground }
import ../rules/grid { Spot }
import ./dabs { Dab }
import ./layout { center_of }

// The classes in style.css have the same colors.
table color_of(kind: Ground) -> Rgb {
  :passage => white
  :pool    => srgb(0x9ccbff)
  :gravel  => srgb(0xffd9a0)
}

// A passage is a plain line, a pool is a string of beads, and gravel is dotted.
pub fn line(route: [Spot], kind: Ground, thickness: F32) -> List<Dab> {
  points = smoothed(smoothed(smoothed(route.map(center_of))))
  var marks = List<Dab>()
  for k in 1..points.size {
    dot = Dab { at: points[k], radius: thickness, color: color_of(kind), glow: 1 }
    dash = Dab { ..dot, span: points[k - 1] - points[k], radius: thickness * 0.55 }
    if kind != :gravel { marks.push(dash) }
    if kind == :gravel { marks.push(dot) }
    if kind == :pool and k % 3 == 0 { marks.push(Dab { ..dot, radius: thickness * 1.7 }) }
  }

  outlined(marks, thickness * 0.3)
}

// Rounds off the steps between cells, and leaves the ends where they are.
fn smoothed(points: [Vec2]) -> List<Vec2> {
  List.filled_by(points.size, k => {
    if k == 0 or k == points.size - 1 { return points[k] }
    (points[k - 1] + points[k] + points[k + 1]) / 3
  })
}

// It turns slowly.
pub fn ring(center: Vec2, radius: F32, time: F32) -> List<Dab> {
  dashes = List.filled_by(18, k => {
    outward = direction(F32(k) * F32(tau) / 18 + time * 0.3)
    span = outward.perpendicular() * 0.4
    Dab { at: center + outward * radius - span / 2, span, radius: 0.06, color: white, glow: 1 }
  })

  outlined(dashes, 0.04)
}

// A dark edge keeps chalk readable on snow.
fn outlined(marks: [Dab], width: F32) -> List<Dab> {
  marks.map(mark => Dab { ..mark, radius: mark.radius + width, color: white * 0.02, opacity: 0.7 })
    + marks
}
