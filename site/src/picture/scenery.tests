import random
import ../rules/samples { n_cave, y_cave }

test "rushes only grow over a channel" (seed: Int) {
  var rng = random.new(seed)
  wet = n_cave().channels.flat_map(way => way.cells).map(cell => center_of(cell.spot))
  grown = rushes(n_cave(), [], edit rng)
  expect not grown.is_empty()
  for dab in grown { expect wet.any(place => (place - dab.at).length() < 1) }
}

test "rushes are no thicker where two channels run as one" {
  var rng = random.new(1), over_one = 0, over_two = 0
  for _ in 0..100 {
    lower = rushes(y_cave(), [], edit rng).filter(dab => dab.at.y > 17)
    over_one += lower.count(dab => dab.at.x < 15)
    over_two += lower.count(dab => dab.at.x > 15)
  }

  expect over_one * 3 < over_two * 4 < over_one * 5
}
