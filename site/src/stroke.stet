// A pencil line that has begun at a sinkhole or a spring, and hasn't yet reached its other end.
import shading { Vec2 }
import ./aiming
import ./picture/layout { center_of }
import ./rules/cave { Cave }
import ./rules/channel { Ground, Link }
import ./rules/grid { Spot }
import ./rules/sketch { Mark, draw_to }

type End = sinkhole(Size) | spring(Size)

fn end_near(at: Vec2, cave: Cave) -> (End, Spot)? {
  if aiming.nearest(cave.sinkholes, at) is some(k) { return (:sinkhole(k), cave.sinkholes[k]) }
  spring = try aiming.nearest(cave.springs, at)
  (:spring(spring), cave.springs[spring])
}

pub type Stroke { start: End, pub readonly route: List<Spot> }

pub fn Stroke.begin(at: Vec2, cave: Cave) -> Stroke? {
  (start, spot) = try end_near(at, cave)
  Stroke { start, route: [spot] }
}

// The places where this line could end.
pub fn Stroke.goals(self, cave: Cave) -> List<Spot> {
  if @start is :sinkhole(_) { cave.springs } else { cave.sinkholes }
}

pub fn Stroke.extend(edit self, at: Vec2) {
  if aiming.spot_under(at) is some(spot) { draw_to(edit @route, spot) }
}

// `hit` is the sinkhole or spring whose ring or label was clicked. The line ends there, and this
// returns its mark, or else it begins again there.
pub fn Stroke.click(edit self, at: Vec2, hit: Spot?, kind: Ground, cave: Cave) -> Mark? {
  // Any other click changes only the line's course.
  claim if hit is none {
    result is none and @start == old @start and @route.starts_with(old @route)
  }

  if hit is some(spot) {
    if @finish(center_of(spot), kind, cave) is some(mark) { return mark }
    self = Stroke.begin(center_of(spot), cave) else panic("only an end has a ring or a label")
  }

  @extend(at)
  none
}

// Returns none unless the line would then join a sinkhole to a spring.
pub fn Stroke.finish(self, at: Vec2, kind: Ground, cave: Cave) -> Mark? {
  (end, spot) = try end_near(at, cave)
  link = match (@start, end) {
    (:sinkhole(sinkhole), :spring(spring)) | (:spring(spring), :sinkhole(sinkhole)) => Link {
      sinkhole,
      spring,
    }
    else => return none
  }

  var route = copy @route
  draw_to(edit route, spot)
  Mark { link, kind, route }
}
