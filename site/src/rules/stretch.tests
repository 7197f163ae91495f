import ./channel { bottle }
import ./geology
import ./levels { Level }
import ./samples { y_cave }

test "two channels that join make two arms, and a shared stretch with both their flows" {
  cave = y_cave()
  expect all_in(cave).map(it => (it.cells(cave).size, it.cells(cave)[0].spot.y))
    == [(21, 5), (10, 5), (10, 5), (11, 15)]
  expect all_in(cave).map(it => it.flow_with(cave, [])) == [12, 4, 10, 14]
  expect all_in(cave).map(it => it.flow_with(cave, [1])) == [12, 4, 5, 9]
  expect all_in(cave).map(it => it.flow_with(cave, [0, 1])) == [6, 2, 5, 7]
}

fn units_in_all(cave: Cave, poured: Trace) -> Int {
  all_in(cave).sum(it => List.filled_by(it.length, cell => it.units_in(cell, poured)).sum())
}

test "the stretches hold each unit that's underground just once" (
  level: Level,
  seed: Int,
  dam: u8,
) {
  set_time_limit(2m)
  cave = geology.invent(level, seed)
  for sinkhole in 0..level.sinkholes {
    var poured = Trace(cave, :green, sinkhole)
    for _ in 0..8 {
      for _ in 0..15 { poured.tick(cave, [dam % 8]) }
      emerged = List.filled_by(level.springs, spring => poured.emerged_at(spring)).sum()
      expect units_in_all(cave, poured) + emerged == bottle
    }
  }
}

test "a shared stretch moves both dyes alike, whichever stream is dammed" {
  cave = y_cave()
  dams: List<Size> = each([], [0], [1], [0, 1])
  both = shared(cave.junctions[0])

  // The arms are alike, and the first gets a quarter of its bottle.
  var green = Trace(cave, :green, 0), pink = Trace(cave, :pink, 1), most = 0
  for _ in 0..60 {
    green.tick(cave, dams)
    pink.tick(cave, dams)
    for cell in 0..both.length {
      expect (4 * both.units_in(cell, green) - both.units_in(cell, pink)).abs() <= 40
      most = max(most, both.units_in(cell, pink))
    }
  }

  expect most > 100_000
}
