// Invents a cave for a level. This code only proposes caves, and Cave.of decides if one is fair.
import random { Rng }
import ./carving
import ./cave { Cave }
import ./channel { Cell, Channel, Flow, Ground, Link, bottle, total_dose }
import ./grid { Spot }
import ./levels { Level }
import ./seepage

// The same seed always gives the same cave.
pub fn invent(level: Level, seed: Int) -> Cave {
  var rng = random.stream(seed, Int(level))
  loop {
    if propose(level, edit rng) is some(cave) { return cave }
  }
}

fn propose(level: Level, edit rng: Rng) -> Cave? {
  sinkholes = spread_out(level.sinkholes, 6, 10, edit rng)
  springs = spread_out(level.springs, 30, 32, edit rng)
  links = choose_links(level, edit rng)
  spans = links.map(link => (sinkholes[link.sinkhole].x - springs[link.spring].x).abs())
  if Set.of(links).size < links.size or spans.any(span => span > grid.width / 2) { return none }

  // Without crossings, a player could just guess the nearest spring.
  if crossings(links) < level.channels / 3 { return none }

  var kinds = List.filled_by(level.channels, k => Ground.all[k % Ground.all.size])
  rng.shuffle(edit kinds)

  var channels = List<Channel>()
  for k, link in links {
    (from, to) = (sinkholes[link.sinkhole], springs[link.spring])
    (cells, seeps) = seepage.settle(try find_room(from, to, kinds[k], channels, edit rng), edit rng)
    flow: Flow = 2 * rng.between(2, 8)
    channels.push(Channel { link, kind: kinds[k], flow, dose: 0, cells, seeps })
  }

  share_bottles(edit channels)
  Cave.of(sinkholes, springs, channels)
}

// Places spots from west to east, each in a strip of its own.
fn spread_out(count: Size, top: Int, bottom: Int, edit rng: Rng) -> List<Spot> {
  List.filled_by(count, k => {
    middle = 2 + (grid.width - 4) * (2 * k + 1) / (2 * count)
    Spot { x: middle + rng.between(-1, 1), y: rng.between(top, bottom) }
  })
}

// Dealing from two shuffled decks uses every sinkhole and every spring once or twice.
fn choose_links(level: Level, edit rng: Rng) -> List<Link> {
  sinkholes = deal(level.channels, level.sinkholes, edit rng)
  springs = deal(level.channels, level.springs, edit rng)
  List
    .filled_by(level.channels, k => Link { sinkhole: sinkholes[k], spring: springs[k] })
    .sorted_by(link => (link.sinkhole, link.spring))
}

fn crossings(links: [Link]) -> Int {
  links.sum(
    west => links.count(east => west.sinkhole < east.sinkhole and west.spring > east.spring)
  )
}

fn deal(count: Size, faces: Size, edit rng: Rng) -> List<Size> {
  deck = List<Size>.filled_by(faces, k => k)
  var cards = deck + rng.sample(deck, count - faces)
  rng.shuffle(edit cards)
  cards
}

// Carves a channel that keeps clear of the others' pools and gravel, so that each can be made out
// when the ground turns transparent.
fn find_room(from: Spot, to: Spot, kind: Ground, others: [Channel], edit rng: Rng) -> List<Cell>? {
  taken = Map.of(others.flat_map(other => other.cells), cell => (cell.spot, cell.ground))
  for _ in 0..12 {
    cells = carving.carve(from, to, kind, edit rng)
    if cells.sum(cell => crowding(cell.ground, taken.get(cell.spot))) <= 10 { return cells }
  }

  none
}

table crowding(ground: Ground, other: Ground?) -> Int {
  _        | none           => 0
  :passage | some(:passage) => 1
  _        | _              => 4
}

// A bottle divides as the water does. What rounding leaves over goes to the last channel.
fn share_bottles(edit channels: List<Channel>) {
  for k in 0..channels.size {
    sinkhole = channels[k].link.sinkhole
    dye_left = bottle - total_dose(channels[..k], sinkhole)
    flow_left = channels[k..].sum(way => if way.link.sinkhole == sinkhole { way.flow } else { 0 })
    channels[k].dose = dye_left * channels[k].flow / flow_left
  }
}
