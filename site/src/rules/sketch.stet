// The connections that the player has marked on the map, and the junctions that they've pinned.
import ./channel { Ground, Link }
import ./grid { Spot }

// `route` has the cells that the pencil passed over.
pub data Mark { link: Link, kind: Ground, route: List<Spot> }

pub type Sketch {
  pub readonly marks: Map<Link, Mark> = Map(),
  // Where each of these springs' channels is thought to meet.
  pub readonly pins: Map<Size, Spot> = Map(),
}
  claim every link, mark in @marks { mark.link == link }

pub fn Sketch.new() -> Sketch { Sketch {} }

pub spec fn Sketch.differs_only_at(self, link: Link, before: Sketch) -> Bool {
  identical(@pins, before.pins) and every other: Link {
    other == link or @marks.get(other) == before.marks.get(other)
  }
}

pub spec fn Sketch.differs_only_in_pin(self, spring: Size, before: Sketch) -> Bool {
  identical(@marks, before.marks) and every other: Size {
    other == spring or @pins.get(other) == before.pins.get(other)
  }
}

// A new mark replaces any other between the same two places, so a player can't hedge.
pub fn Sketch.add(edit self, take mark: Mark) {
  claim every link: Link {
    @marks.get(link) == if link == old mark.link { some(old mark) } else { (old @marks).get(link) }
  }

  @marks[mark.link] = mark
}

pub fn Sketch.erase(edit self, link: Link) {
  claim not @marks.has(link)
  claim @differs_only_at(link, old self)

  @marks.retain((other, _) => other != link)
}

// A new pin replaces any other for the same spring.
pub fn Sketch.add_pin(edit self, spring: Size, spot: Spot) { @pins[spring] = spot }
pub fn Sketch.erase_pin(edit self, spring: Size) { @pins.retain((other, _) => other != spring) }

// Continues a route to a spot in a straight line, since a quick pointer skips over cells.
pub fn draw_to(edit route: List<Spot>, to: Spot) {
  from = copy route.last() else return route.push(to)
  steps = max((to.x - from.x).abs(), (to.y - from.y).abs())
  for k in 1..=steps {
    route.push(Spot { x: part_way(from.x, to.x, k, steps), y: part_way(from.y, to.y, k, steps) })
  }
}

fn part_way(from: Int, to: Int, step: Int, steps: Int) -> Int {
  (from * (steps - step) + to * step + steps / 2) / steps
}
