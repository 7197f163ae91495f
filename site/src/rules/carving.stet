// Chooses the cells that one channel runs through.
import math { pi, tau }
import random { Rng }
import ./channel { Cell, Ground }
import ./grid { Spot }

// The first cell is under the sinkhole, and the second is at the spring.
pub fn carve(sinkhole: Spot, spring: Spot, kind: Ground, edit rng: Rng) -> List<Cell> {
  route = meander(sinkhole, spring, 1.0, edit rng)
  widen(route, route.size * rng.between(38, 64) / 100, kind)
}

// The same for an arm or a shared stretch, which is shorter and so bends less. Returns none if
// there's no room for its pool or gravel clear of both ends.
pub fn carve_part(from: Spot, to: Spot, kind: Ground, edit rng: Rng) -> List<Cell>? {
  route = meander(from, to, 0.6, edit rng)
  if kind != :passage and route.size < 10 { return none }
  cells = widen(route, route.size / 2, kind)
  wide = cells.filter(cell => cell.ground != :passage)
  if wide.any(cell => cell.spot.touches(from) or cell.spot.touches(to)) { none } else { cells }
}

fn widen(route: [Spot], middle: Size, kind: Ground) -> List<Cell> {
  widening: List<Spot> = match kind {
    :passage => []
    :pool => spots_near(route[middle - 1..middle + 2], 3)
    :gravel => spots_near(route[middle - 5..middle + 5], 2)
  }

  var grounds = Map.of([route[0], route[route.size - 1]], spot => (spot, Ground.passage))
  for spot in widening { _ = grounds.get_or_insert(spot, kind) }
  for spot in route { _ = grounds.get_or_insert(spot, :passage) }
  grounds.map((spot, ground) => Cell { spot, ground })
}

// A chain of touching cells that swings wide to one side, and wiggles as it goes. A `sweep` of
// less than 1 does less of both.
fn meander(from: Spot, to: Spot, sweep: F64, edit rng: Rng) -> List<Spot> {
  (bow, phase, bends) = (rng.float() * 10.0 - 5.0, rng.float() * tau, 2.0 + rng.float() * 1.5)
  var route: List<Spot> = [from]
  for k in 1..=400 {
    along = F64(k) / 400.0
    (freedom, wiggle) = ((along * pi).sin() * sweep, along * tau * bends * sweep + phase)
    x = F64(from.x) + F64(to.x - from.x) * along + (bow + wiggle.sin() * 2.0) * freedom
    y = F64(from.y) + F64(to.y - from.y) * along + (wiggle * 0.8).cos() * freedom
    extend_to(edit route, Spot {
      x: x.round().to_int_clamped(1, grid.width - 2),
      y: y.round().to_int_clamped(1, grid.height - 2),
    })
  }

  route
}

// Corners are cut, so that a slanting route is a diagonal and not a staircase.
fn extend_to(edit route: List<Spot>, spot: Spot) {
  if route.last() == spot { return }
  if route.size >= 2 and route[route.size - 2].touches(spot) { _ = route.pop() }
  route.push(spot)
}

fn spots_near(core: [Spot], reach: u8) -> List<Spot> {
  core.flat_map(center => center.spots_within(reach))
}
