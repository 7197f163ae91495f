import shading { vec2 }
import ./rules/samples { joining, n_cave }

fn line(from: Vec2, to: Vec2) -> Mark? {
  (try Stroke.begin(from, n_cave())).finish(to, :pool, n_cave())
}

test "a line can be drawn from either end, and snaps to both" {
  down = line(vec2(12, 6), vec2(29, 23))
  up = line(vec2(29, 23), vec2(12, 6))
  expect down?.link == joining(0, 1) and up?.link == joining(0, 1)
  expect down?.route == n_cave().channels[1].cells.map(cell => cell.spot)
}

test "a line that doesn't join a sinkhole to a spring makes no mark" {
  expect line(vec2(10, 5), vec2(30, 5)) is none
  expect line(vec2(10, 5), vec2(20, 15)) is none
  expect line(vec2(20, 15), vec2(10, 25)) is none
}
