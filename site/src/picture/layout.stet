// Where things lie on the surface. Places are measured in cells, from the meadow's northwest
// corner.
import shading { Camera2d, Vec2, sin, smoothstep, vec2 }
import ../rules/grid { Spot }

pub const meadow_size: Vec2 = vec2(F32(grid.width), F32(grid.height))

// A ring is drawn this far from its sinkhole or spring, and a click inside it means that place.
pub const ring_radius: F32 = 3

pub fn center_of(spot: Spot) -> Vec2 { vec2(F32(spot.x) + 0.5, F32(spot.y) + 0.5) }

// Shows the whole meadow in the middle of a picture, with more countryside wherever there's room.
pub fn camera_for(width: F32, height: F32) -> Camera2d {
  picture = vec2(max(width, 1), max(height, 1))
  size = picture * max(meadow_size.x / picture.x, meadow_size.y / picture.y)
  Camera2d { top_left: (meadow_size - size) / 2, size }
}

// A brook winds down from the north into each sinkhole, and from each spring to the river. This is
// its middle at some distance south of that sinkhole or spring.
pub fn along_brook(mouth: Vec2, south: F32) -> Vec2 {
  swing = sin(south * 0.62 + mouth.x) * 0.85 + sin(south * 0.23 + mouth.x * 2.3) * 0.9
  mouth + vec2(swing * smoothstep(0, 5, south.abs()), south)
}

pub fn dam_site(sinkhole: Vec2) -> Vec2 { along_brook(sinkhole, -3.3) }

// The middle of the river, which runs east along the foot of the meadow.
pub fn river_y(x: F32) -> F32 { 37.7 + sin(x * 0.16 + 1) * 0.55 + sin(x * 0.41) * 0.22 }

pub const river_radius: F32 = 1.45

expect camera_for(1120, 400).top_left == vec2(-28, 0)
expect camera_for(560, 800).size == vec2(56, 80)
