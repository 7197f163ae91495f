// The caves that many of the page's tests are played in.
import ../../rules/cave { Cave }
import ../../rules/geology
import ../../rules/grid { Spot }

// At /?seed=1, A runs through gravel to Willow, B through a pool to Mill, and C by an open passage
// to Otter.
pub fn first_cave() -> Cave { geology.invent(:cowslip, 1) }

// Here B's channel joins E's on the way to Otter, and no others join. B also feeds Willow.
pub const bracken = "/?seed=7&meadow=bracken"
pub const willow = Spot { x: 9, y: 32 }
pub const otter = Spot { x: 22, y: 31 }
pub const otters_junction = Spot { x: 27, y: 20 }

pub fn bracken_cave() -> Cave { geology.invent(:bracken, 7) }
