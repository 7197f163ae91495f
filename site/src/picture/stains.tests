import ../panels/curves
import ../rules/geology
import ../rules/levels { Level }
import ../rules/round { Kit }

fn is_charted(readings: [Int]) -> Bool {
  curves.outline(readings) != curves.outline(List.filled(readings.size, 0))
}

// The water and the chart each use only some of the readings, and the chart ends after a minute. So
// they could miss a plume that the rules count as seen.
test "every connection colors its spring, and rises on its chart" (
  level: Level,
  seed: Int,
  is_dammed: Bool,
) {
  set_time_limit(5m)
  cave = geology.invent(level, seed)
  for way in cave.channels {
    var round = Round(cave, Kit { bottles: [:green], dams: 1 })
    if is_dammed { round.play(:dam(way.link.sinkhole)) }
    round.play(:pour(:green, way.link.sinkhole))
    while round.traces[0].first_seen(way.link.spring) is none { round.tick() }
    for _ in 0..ticks_per_second { round.tick() }

    expect not outflow(round.traces[0], way.link.spring, Vec2.zero()).is_empty()
    expect is_charted(round.traces[0].readings(way.link.spring))
  }
}
