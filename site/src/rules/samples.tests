// Small channels and caves that are built by hand, for the tests of the rules.
import ./cave { Cave }
import ./channel { Cell, Channel, Link, Seep, Share, bottle }
import ./grid { Spot }
import ./junction { Junction }

// Runs south from row 5, and passes on the same share of each cell at every step.
pub fn straight_channel(length: Int, share: Share, column: Int = 10, slant: Int = 0) -> Channel {
  spots = List.filled_by(length, k => Spot { x: column + slant * k, y: 5 + k })
  Channel {
    link: Link { sinkhole: 0, spring: 0 },
    kind: :passage,
    flow: 8,
    dose: bottle,
    cells: spots.map(spot => Cell { spot, ground: :passage }),
    seeps: List.filled_by(length - 1, k => Seep { from: k, to: k + 1, share }),
  }
}

pub const sinkholes = [Spot { x: 10, y: 5 }, Spot { x: 30, y: 5 }]
pub const springs = [Spot { x: 10, y: 25 }, Spot { x: 30, y: 25 }]

pub fn joining(sinkhole: Size, spring: Size) -> Link { Link { sinkhole, spring } }

// They make the letter N: the first sinkhole feeds both springs, and the second feeds only one.
pub fn n_channels() -> List<Channel> {
  var slanting = straight_channel(21, 1024, slant: 1)
  for k in 8..13 { slanting.cells[k].ground = :gravel }
  [
    Channel { ..straight_channel(21, 2048), flow: 12, dose: 750_000 },
    Channel { ..slanting, link: joining(0, 1), kind: :gravel, flow: 4, dose: 250_000 },
    Channel { ..straight_channel(21, 2048, column: 30), link: joining(1, 1), flow: 10 },
  ]
}

pub fn n_cave() -> Cave {
  Cave.of(sinkholes, springs, n_channels()) else panic("the sample is fair")
}

pub const y_junction = Junction {
  spring: 1,
  spot: Spot { x: 20, y: 15 },
  first: 1,
  second: 2,
  length: 11,
}

// The first sinkhole feeds the first spring, as in the N. Its other channel makes a Y with the
// second sinkhole's: they meet half way down, and slant on together to the second spring.
pub fn y_channels() -> List<Channel> {
  var channels = n_channels()
  channels[1] = Channel {
    ..straight_channel(21, 2048, slant: 1),
    link: joining(0, 1),
    flow: 4,
    dose: 250_000,
  }

  for k in 0..21 { channels[2].cells[k].spot.x = 20 + (k - 10).abs() }
  channels
}

pub fn y_cave() -> Cave {
  Cave.of(sinkholes, springs, y_channels(), junctions: [y_junction])
    else panic("the sample is fair")
}
