// A pencil line that has begun at a sinkhole or a spring, and hasn't yet reached its other end.
import shading { Vec2 }
import ./aiming
import ./rules/cave { Cave }
import ./rules/channel { Ground, Link }
import ./rules/grid { Spot }
import ./rules/sketch { Mark, draw_to }

type End = sinkhole(Size) | spring(Size)

fn end_near(at: Vec2, cave: Cave) -> (End, Spot)? {
  if aiming.nearest(cave.sinkholes, at) is some(k) { return (:sinkhole(k), cave.sinkholes[k]) }
  spring = try aiming.nearest(cave.springs, at)
  (:spring(spring), cave.springs[spring])
}

pub type Stroke { start: End, pub readonly route: List<Spot> }

pub fn Stroke.begin(at: Vec2, cave: Cave) -> Stroke? {
  (start, spot) = try end_near(at, cave)
  Stroke { start, route: [spot] }
}

// The places where this line could end.
pub fn Stroke.goals(self, cave: Cave) -> List<Spot> {
  if @start is :sinkhole(_) { cave.springs } else { cave.sinkholes }
}

pub fn Stroke.extend(edit self, at: Vec2) {
  if aiming.spot_under(at) is some(spot) { draw_to(edit @route, spot) }
}

// Returns none unless the line would then join a sinkhole to a spring.
pub fn Stroke.finish(self, at: Vec2, kind: Ground, cave: Cave) -> Mark? {
  (end, spot) = try end_near(at, cave)
  link = match (@start, end) {
    (:sinkhole(sinkhole), :spring(spring)) | (:spring(spring), :sinkhole(sinkhole)) => Link {
      sinkhole,
      spring,
    }
    else => return none
  }

  var route = copy @route
  draw_to(edit route, spot)
  Mark { link, kind, route }
}
