import ./geology
import ./levels { Level }
import ./samples { n_cave }
import ./stretch { Stretch }

test "the replay dyes every sinkhole in turn, and keeps the player's colors" {
  var played = Round(n_cave(), Kit { bottles: [:green, :pink] })
  played.play(:pour(:green, 1))
  played.play(:pour(:pink, 1))
  var replay = Replay(played)
  for _ in 0..100 { replay.tick() }
  expect replay.flow.traces.map(it => (it.sinkhole, it.dye, it.age))
    == [(0, :pink, 60), (1, :green, 20)]
}

test "a replay that's flooded with bottles recovers, and goes on pouring" {
  var replay = Replay(Round(n_cave(), Kit { bottles: [] }))
  for _ in 0..100 { replay.pour(0) }
  expect replay.flow.traces.size == most_traces

  for _ in 0..10 * ticks_per_lap + ticks_between_sinkholes { replay.tick() }
  expect replay.flow.traces.size < 10 and replay.flow.traces.last()?.age == 0
}

// Whether one of its cells has enough of two dyes for both to be plain to see.
fn has_two_colors(both: Stretch, water: Round) -> Bool {
  List.filled_by(both.length, cell => cell).any(cell => {
    showing =
      water.traces.filter_map(it => if both.units_in(cell, it) >= 500 { it.dye } else { none })
    Set.of(showing).size >= 2
  })
}

fn colors_meet(cave: Cave) -> Bool {
  var replay = Replay(Round(cave, Kit { bottles: [] })), apart = cave.junctions.map(stretch.shared)
  for tick in 0..2 * ticks_per_lap {
    if apart.is_empty() { break }
    replay.tick()
    if tick % 4 == 0 { apart.retain(both => not has_two_colors(both, replay.flow)) }
  }

  apart.is_empty()
}

test "the colors of joined channels meet in the replay" (level: Level, seed: Int) {
  set_time_limit(5m)
  expect colors_meet(geology.invent(level, seed))
}
