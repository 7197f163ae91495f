// Small channels and caves that are built by hand, for the tests of the rules.
import ./channel { Cell, Channel, Link, Seep, Share, bottle }
import ./grid { Spot }

// Runs due south from (10, 5), and passes on the same share of each cell at every step.
pub fn straight_channel(length: Int, share: Share) -> Channel {
  Channel {
    link: Link { sinkhole: 0, spring: 0 },
    kind: :passage,
    flow: 8,
    dose: bottle,
    cells: List.filled_by(length, k => Cell { spot: Spot { x: 10, y: 5 + k }, ground: :passage }),
    seeps: List.filled_by(length - 1, k => Seep { from: k, to: k + 1, share }),
  }
}
