import random
import ./channel { bottle, whole_share }
import ./geology
import ./levels { Level }
import ./round { Kit, Move, Round }
import ./samples { n_cave, n_channels, y_cave, y_channels, y_junction }

fn round_in(cave: Cave) -> Round { Round(cave, Kit { bottles: Dye.all, dams: 2, borings: 4 }) }

fn log_of(round: Round, hole: Size = 0) -> List<Line> {
  round.holes[hole].log(round.cave, round.dams)
}

fn line(flow: Int, flow_now: Int, dyes: [Dye], ground: Ground = :passage) -> Line {
  Line { ground, flow, flow_now, dyes }
}

fn log_at(cave: Cave, x: Int, y: Int) -> List<Line> { Hole(Spot { x, y }, cave, []).log(cave, []) }

test "a hole reaches three cells, and gives the ground of just those" {
  expect log_at(n_cave(), 33, 15) == [line(10, 10, [])]
  expect log_at(n_cave(), 34, 15) == []

  // The slanting channel's gravel begins at (18, 13).
  expect log_at(n_cave(), 18, 10) == [line(4, 4, [], ground: :gravel)]
  expect log_at(n_cave(), 17, 10) == [line(4, 4, [])]
}

test "over a junction, each arm has its own dye and the shared stretch has both" {
  var round = round_in(y_cave())
  for move in [Move.bore(y_junction.spot), :pour(:green, 0), :pour(:pink, 1), :dam(1)] {
    round.play(move)
  }

  for _ in 0..100 { round.tick() }
  expect log_of(round) == [line(14, 9, [:green, :pink]), line(10, 5, [:pink]), line(4, 4, [:green])]
}

test "a dye is logged if the hole's cells hold 80 units, and not 79" {
  units = each(79, 80)
  dyes: List<Dye> = if units == 80 { [:green] } else { [] }
  var channels = n_channels()
  (channels[0].dose, channels[1].dose) = (bottle - whole_share * units, whole_share * units)
  channels[1].seeps[0].share = whole_share - 1
  cave = Cave.of(samples.sinkholes, samples.springs, channels) else panic("it's fair")

  // After one step, just those units are left in the slanting channel's first cell, at (10, 5).
  var poured = Trace(cave, :green, 0)
  poured.tick(cave, [0])
  expect Hole(Spot { x: 7, y: 5 }, cave, [poured]).log(cave, []).last() == line(4, 4, dyes)
}

test "lines that tie don't say which sinkhole is to the west" {
  var channels = y_channels()
  channels[2].flow = 4
  cave = Cave.of(samples.sinkholes, samples.springs, channels, junctions: [y_junction])
    else panic("it's fair")
  is_dam = each(false, true)
  logs = [0, 1].map(sinkhole => {
    var round = round_in(cave)
    round.play(:bore(y_junction.spot))
    round.play(if is_dam { :dam(sinkhole) } else { :pour(:green, sinkhole) })
    for _ in 0..100 { round.tick() }
    log_of(round)
  })

  expect logs[0] == logs[1] and logs[0][1] != logs[0][2]
}

// A plain model of README.md's rules for the log. It finds what's shared by the cells' places.
data Piece { channels: List<Int>, cells: List<Cell>, dyes: Set<Dye> = Set() }

fn pieces_near(center: Spot, cave: Cave) -> List<Piece> {
  var pieces = List<Piece>()
  for k, way in cave.channels {
    pair = cave.junctions.any(it => it.spring == way.link.spring)
    mates = List
      .filled_by(cave.channels.size, n => Int(n))
      .filter(n => pair and n != k and cave.channels[n].link.spring == way.link.spring)
    near = way.cells.filter(
      cell => (cell.spot.x - center.x).pow(2) + (cell.spot.y - center.y).pow(2) <= 9
    )
    common = near.filter(cell => mates.any(n => cave.channels[n].cells.has(cell)))
    pieces.push(Piece { channels: [k], cells: near.filter(cell => not common.has(cell)) })
    if mates.any(n => n > k) {
      pieces.push(Piece { channels: [k, mates[0]], cells: common })
    }
  }

  pieces.filter(piece => not piece.cells.is_empty())
}

fn Piece.look(edit self, round: Round) {
  for poured in round.traces {
    var units = 0
    for k in @channels {
      for place, cell in round.cave.channels[k].cells {
        if @cells.has(cell) { units += poured.plumes[k].held[place] }
      }
    }

    if units >= 80 { @dyes.add(poured.dye) }
  }
}

fn Piece.line(self, round: Round) -> Line {
  ways = @channels.map(k => round.cave.channels[k])
  grounds = @cells.map(cell => cell.ground)
  Line {
    ground: if grounds.has(:pool) {
      :pool
    } else if grounds.has(:gravel) {
      :gravel
    } else {
      :passage
    },
    flow: ways.sum(way => way.flow),
    flow_now: ways.sum(way => if round.dams.has(way.link.sinkhole) {
      way.flow / 2
    } else {
      way.flow
    }),
    dyes: Dye.all.filter(dye => @dyes.has(dye)),
  }
}

test "the log agrees with a plain model, wherever and whenever the hole is bored" (
  level: Level,
  seed: Int,
  bore_at: u8,
  dam_at: u8,
) {
  set_time_limit(5m)
  var round = round_in(geology.invent(level, seed)), rng = random.new(seed + i128(bore_at))
  cells = round.cave.channels.flat_map(way => way.cells)
  aim = if rng.chance(0.6) { round.cave.junctions.first()?.spot } else { none }
  near = (aim else cells[rng.below(cells.size)].spot).spots_within(4)
  center = near[rng.below(near.size)]
  var pieces = List<Piece>()
  for sinkhole in 0..level.sinkholes { round.play(:pour(Dye.all[sinkhole], sinkhole)) }

  for tick in 0..260 {
    if tick == dam_at { round.play(:dam(rng.below(level.sinkholes))) }
    if tick == bore_at {
      round.play(:bore(center))
      pieces = pieces_near(center, round.cave)
    }

    for edit piece in pieces { piece.look(round) }
    if tick >= bore_at {
      (log, model) = (log_of(round), pieces.map(piece => piece.line(round)))
      expect log.size == model.size
        and log.all(it => log.count(other => other == it) == model.count(other => other == it))
      expect log == log.sorted_by(it => (-it.flow, Int(it.ground)))
    }

    round.tick()
  }
}
