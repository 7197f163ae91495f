import random
import ../rules/samples { n_cave }

test "rushes only grow over a channel" (seed: Int) {
  var rng = random.new(seed)
  wet = n_cave().channels.flat_map(way => way.cells).map(cell => center_of(cell.spot))
  grown = rushes(n_cave(), [], edit rng)
  expect not grown.is_empty()
  for dab in grown { expect wet.any(place => (place - dab.at).length() < 1) }
}
