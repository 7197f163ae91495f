// Invents a cave for a level. This code only proposes caves, and Cave.of decides if one is fair.
import random { Rng }
import ./carving
import ./cave { Cave }
import ./channel { Cell, Channel, Flow, Ground, Link, bottle, total_dose }
import ./forks { Fork, Source }
import ./grid { Spot }
import ./junction { Junction }
import ./levels { Level }
import ./seepage { Bed }

// The same seed always gives the same cave.
pub fn invent(level: Level, seed: Int) -> Cave {
  var rng = random.stream(seed, Int(level))
  loop {
    if propose(level, edit rng) is some(cave) { return cave }
  }
}

fn propose(level: Level, edit rng: Rng) -> Cave? {
  sinkholes = spread_out(level.sinkholes, grid.first_sinkhole_row, grid.last_sinkhole_row, edit rng)
  springs = spread_out(level.springs, grid.first_spring_row, grid.last_spring_row, edit rng)
  links = choose_links(level, edit rng)
  spans = links.map(link => (sinkholes[link.sinkhole].x - springs[link.spring].x).abs())
  if Set.of(links).size < links.size or spans.any(span => span > grid.width / 2) { return none }

  // Without crossings, a player could just guess the nearest spring.
  if crossings(links) < level.channels / 3 { return none }

  var kinds = List.filled_by(level.channels, k => Ground.all[k % Ground.all.size])
  rng.shuffle(edit kinds)

  // Channels that join are the hardest to fit in, so they go first.
  var taken = Taken {}, junctions = List<Junction>(), beds = List.filled(links.size, List<Bed>())
  sources = List.filled_by(links.size, k => Source {
    sinkhole: sinkholes[links[k].sinkhole],
    kind: kinds[k],
  })

  for (first, second) in choose_pairs(level, links, edit rng) {
    spring = links[first].spring
    fork = try find_fork(sources[first], sources[second], springs[spring], edit taken, edit rng)
    shared = Bed(fork.shared, edit rng)
    beds[first] = [Bed(fork.first, edit rng), copy shared]
    beds[second] = [Bed(fork.second, edit rng), shared]
    junctions.push(Junction {
      spring,
      spot: fork.junction,
      first,
      second,
      length: fork.shared.size,
    })
  }

  var flows = List<Flow>()
  for k, link in links {
    if beds[k].is_empty() {
      cells = try find_room(sources[k], springs[link.spring], edit taken, edit rng)
      beds[k].push(Bed(cells, edit rng))
    }

    flows.push(2 * rng.between(2, 8))
  }

  // Settling is slow, so it waits until every channel has found room.
  var channels = List.filled_by(links.size, k => {
    (cells, seeps) = seepage.settle(beds[k])
    Channel { link: links[k], kind: kinds[k], flow: flows[k], dose: 0, cells, seeps }
  })

  share_bottles(edit channels)
  Cave.of(sinkholes, springs, channels, junctions: junctions)
}

// Of the pairs of channels that feed one spring, at least one joins and at least one doesn't.
fn choose_pairs(level: Level, links: [Link], edit rng: Rng) -> List<(Size, Size)> {
  if not level.has_junctions { return [] }
  var pairs = List<(Size, Size)>()
  for second, link in links {
    if links[..second].find_where(other => other.spring == link.spring) is some(first) {
      pairs.push((first, second))
    }
  }

  count = rng.between(1, pairs.size - 1)
  rng.sample(pairs, count)
}

// Places spots from west to east, each in a strip of its own.
fn spread_out(count: Size, top: Int, bottom: Int, edit rng: Rng) -> List<Spot> {
  List.filled_by(count, k => {
    middle = 2 + (grid.width - 4) * (2 * k + 1) / (2 * count)
    Spot { x: middle + rng.between(-1, 1), y: rng.between(top, bottom) }
  })
}

// Dealing from two shuffled decks uses every sinkhole and every spring once or twice.
fn choose_links(level: Level, edit rng: Rng) -> List<Link> {
  sinkholes = deal(level.channels, level.sinkholes, edit rng)
  springs = deal(level.channels, level.springs, edit rng)
  List
    .filled_by(level.channels, k => Link { sinkhole: sinkholes[k], spring: springs[k] })
    .sorted_by(link => (link.sinkhole, link.spring))
}

fn crossings(links: [Link]) -> Int {
  links.sum(
    west => links.count(east => west.sinkhole < east.sinkhole and west.spring > east.spring)
  )
}

fn deal(count: Size, faces: Size, edit rng: Rng) -> List<Size> {
  deck = List<Size>.filled_by(faces, k => k)
  var cards = deck + rng.sample(deck, count - faces)
  rng.shuffle(edit cards)
  cards
}

// What has been carved so far.
data Taken { grounds: Map<Spot, Ground> = Map(), junctions: List<Spot> = [] }

fn Taken.add(edit self, cells: [Cell]) {
  for cell in cells { @grounds[cell.spot] = cell.ground }
}

// A channel keeps clear of the others' pools, gravel and junctions, so that each can be made out
// when the ground turns transparent.
fn Taken.has_room_for(self, cells: [Cell]) -> Bool {
  cells.sum(cell => crowding(cell.ground, @grounds.get(cell.spot))) <= 10
    and not cells.any(cell => @junctions.any(spot => spot.is_within(2, cell.spot)))
}

fn find_room(from: Source, to: Spot, edit taken: Taken, edit rng: Rng) -> List<Cell>? {
  for _ in 0..12 {
    cells = carving.carve(from.sinkhole, to, from.kind, edit rng)
    if taken.has_room_for(cells) {
      taken.add(cells)
      return cells
    }
  }

  none
}

fn find_fork(one: Source, other: Source, to: Spot, edit taken: Taken, edit rng: Rng) -> Fork? {
  for _ in 0..20 {
    fork = forks.carve(one, other, to, edit rng) else continue
    is_clear = not fork.junction.spots_within(2).any(spot => taken.grounds.has(spot))
    if is_clear and taken.has_room_for(fork.cells()) {
      taken.add(fork.cells())
      taken.junctions.push(fork.junction)
      return fork
    }
  }

  none
}

table crowding(ground: Ground, other: Ground?) -> Int {
  _        | none           => 0
  :passage | some(:passage) => 1
  _        | _              => 4
}

// A bottle divides as the water does. What rounding leaves over goes to the last channel.
fn share_bottles(edit channels: List<Channel>) {
  for k in 0..channels.size {
    sinkhole = channels[k].link.sinkhole
    dye_left = bottle - total_dose(channels[..k], sinkhole)
    flow_left = channels[k..].sum(way => if way.link.sinkhole == sinkhole { way.flow } else { 0 })
    channels[k].dose = dye_left * channels[k].flow / flow_left
  }
}
