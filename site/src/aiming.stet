// Works out what the player means by pointing at a place.
import shading { Vec2 }
import ./picture/layout { along_brook, center_of, ring_radius }
import ./rules/grid { Spot, spot_at }

// This is generous enough for a finger.
const reach: F32 = 5

pub fn spot_under(at: Vec2) -> Spot? {
  spot_at(try at.x.floor().to_int(), try at.y.floor().to_int())
}

// Pointing at any part of a ring or a label is pointing at the middle of its place, which is `hit`.
pub fn snap(at: Vec2, hit: Spot?) -> Vec2 { hit.map(center_of) else at }

// The position in `spots` of the nearest one that's within reach.
pub fn nearest(spots: [Spot], at: Vec2) -> Size? {
  closest(spots.map(spot => (center_of(spot) - at).length()))
}

// The same, but anywhere on the stream above a sinkhole will do.
pub fn nearest_stream(sinkholes: [Spot], at: Vec2) -> Size? {
  mouths = sinkholes.map(center_of)
  closest(mouths.map(mouth => (along_brook(mouth, min(at.y - mouth.y, 0)) - at).length()))
}

// The spot whose ring has this place in it.
pub fn ring_at(spots: [Spot], at: Vec2) -> Spot? {
  claim match result {
    some(spot) => spots.has(spot) and (center_of(spot) - at).length() <= 3
    none => every spot in spots { not ((center_of(spot) - at).length() <= 3) }
  }

  spots.first_where(spot => (center_of(spot) - at).length() <= ring_radius)
}

fn closest(distances: [F32]) -> Size? {
  distances.find_where(distance => distance <= reach and distances.all(other => distance <= other))
}

const pair = [Spot { x: 10, y: 10 }, Spot { x: 16, y: 10 }]

expect nearest(pair, shading.vec2(13, 11)) == 0
expect nearest(pair, shading.vec2(14, 11)) == 1
expect nearest(pair, shading.vec2(13, 16)) is none
expect nearest_stream(pair, shading.vec2(17, 1)) == 1
expect nearest_stream(pair, shading.vec2(17, 20)) is none
expect ring_at(pair, shading.vec2(16.5, 13.5)) == pair[1]
expect ring_at(pair, shading.vec2(16.5, 13.6)) is none
expect spot_under(shading.vec2(3.9, 0.2)) == Spot { x: 3, y: 0 }
expect spot_under(shading.vec2(-0.2, 5)) is none
