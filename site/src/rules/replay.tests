import ./samples { n_cave }

test "the replay dyes every sinkhole in turn, and keeps the player's colors" {
  var played = Round(n_cave(), Kit { bottles: [:green, :pink] })
  played.play(:pour(:green, 1))
  played.play(:pour(:pink, 1))
  var replay = Replay(played)
  for _ in 0..100 { replay.tick() }
  expect replay.flow.traces.map(it => (it.sinkhole, it.dye, it.age))
    == [(0, :pink, 60), (1, :green, 20)]
}

test "a replay that's flooded with bottles recovers, and goes on pouring" {
  var replay = Replay(Round(n_cave(), Kit { bottles: [] }))
  for _ in 0..100 { replay.pour(0) }
  expect replay.flow.traces.size == most_traces

  for _ in 0..10 * ticks_per_lap + ticks_between_sinkholes { replay.tick() }
  expect replay.flow.traces.size < 10 and replay.flow.traces.last()?.age == 0
}
