// Works out how water crosses a channel's cells. As in real ground, it moves from high pressure to
// low, in proportion to the difference and to how open the way is.
import random { Rng }
import ./channel { Cell, Ground, Seep, Share, whole_share }

// How many steps the water takes to cross one cell of open passage, one cell of gravel, and a whole
// pool.
const passage_steps = 6.0
const gravel_steps = 48.0
const pool_steps = 800.0

// Neighbors in a pool also trade this share both ways, which gives its plume a long tail.
const stirring: Share = 200

// A way from one cell into another that it touches.
data Opening { to: Size, width: F64 }

// Water enters by the first of `cells`, and leaves by the second. `widths` says how open each is.
pub type Bed { cells: List<Cell>, widths: List<F64> }

// Gravel is packed unevenly, so water pushes through it in fingers.
pub fn Bed.new(cells: [Cell], edit rng: Rng) -> Bed {
  widths = cells.map(cell => if cell.ground == :gravel { 0.4 + rng.float() * 0.8 } else { 1.0 })
  Bed { cells, widths }
}

// Each bed begins in the cell where the one before it ends. Their cells come back in order from the
// highest to the lowest, with the seeps between them.
pub fn settle(beds: [Bed]) -> (List<Cell>, List<Seep>) {
  var cells = List<Cell>(), seeps = List<Seep>()
  for bed in beds {
    _ = cells.pop()
    (lower_cells, lower_seeps) = settle_bed(bed.cells, bed.widths)
    for seep in lower_seeps {
      seeps.push(Seep { ..seep, from: cells.size + seep.from, to: cells.size + seep.to })
    }

    cells += lower_cells
  }

  (cells, seeps)
}

fn settle_bed(cells: [Cell], widths: [F64]) -> (List<Cell>, List<Seep>) {
  openings = openings_between(cells, widths)
  pressures = balance(openings)
  downhill = List.filled_by(cells.size, k => k).sorted_by(k => -pressures[k])
  var ranks = List<Size>.filled(cells.size, 0)
  for rank, k in downhill { ranks[k] = rank }

  var seeps = List<Seep>()
  for from in downhill {
    flows = openings[from].map(opening => (pressures[from] - pressures[opening.to]) * opening.width)
    volume = volume_of(cells[from].ground, flows.sum(flow => max(flow, 0.0)), cells)
    for k, opening in openings[from] {
      var share = (flows[k] / volume * F64(whole_share)).ceil().to_int_clamped(0, whole_share)
      if cells[from].ground == :pool and cells[opening.to].ground == :pool { share += stirring }
      if share > 0 {
        seeps.push(Seep { from: ranks[from], to: ranks[opening.to], share })
      }
    }
  }

  (downhill.map(k => cells[k]), seeps)
}

fn openings_between(cells: [Cell], widths: [F64]) -> List<List<Opening>> {
  List.filled_by(cells.size, from => {
    var openings = List<Opening>()
    for to, other in cells {
      if other.spot.touches(cells[from].spot) {
        openings.push(Opening { to, width: widths[from] * widths[to] })
      }
    }

    openings
  })
}

// Overshooting each correction by this much settles a long chain of cells in far fewer rounds.
const overshoot = 1.9

// Finds the pressures at which a flow of 1 enters at the sinkhole and leaves at the spring, and
// every other cell passes on just what it gets.
fn balance(openings: [List<Opening>]) -> List<F64> {
  (sinkhole, spring) = (0, 1)
  var pressures = List.filled(openings.size, 0.0)
  for _ in 0..400 {
    for cell, ways in openings {
      if cell == spring or ways.is_empty() { continue }
      inflow = if cell == sinkhole { 1.0 } else { 0.0 }
      level = (inflow + ways.sum(way => pressures[way.to] * way.width)) / ways.sum(way => way.width)
      pressures[cell] += (level - pressures[cell]) * overshoot
    }
  }

  pressures
}

// A cell's volume is counted in the steps that the channel's whole flow would take to fill it.
// Gravel delays all of its water about equally, while a pool has corners that are nearly still.
fn volume_of(ground: Ground, outflow: F64, cells: [Cell]) -> F64 {
  match ground {
    :passage => passage_steps
    :pool => pool_steps / F64(cells.count(cell => cell.ground == :pool))
    :gravel => gravel_steps * max(outflow, 0.001)
  }
}
