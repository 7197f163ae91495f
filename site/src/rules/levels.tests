// Plays each meadow as a careful player would, going only by the figures that the page shows.
import ./account { Account }
import ./channel { Link }
import ./expedition { Expedition }
import ./plume { ticks_per_second }
import ./round { Round }

// The liters a second that the player believes each connection to carry.
type Findings = Map<Link, Int>

fn spring_gauges(round: Round) -> List<Int> {
  List.filled_by(round.cave.springs.size, spring => round.cave.spring_flow(spring, round.dams))
}

// A bottle divides as its stream does, so the final percentages give the flows.
fn learn_by_dye(edit round: Round, sinkhole: Size, edit found: Findings) {
  round.play(:pour(round.kit.bottles[0], sinkhole))
  newest = round.traces.size - 1
  while Account(round.traces[newest], round.cave).underground > 0 {
    expect round.traces[newest].age < 600 * ticks_per_second
    round.tick()
  }

  (poured, stream) = (round.traces[newest], round.cave.stream_flow(sinkhole, round.dams))
  for seen in Account(poured, round.cave).sightings {
    found[Link { sinkhole, spring: seen.spring }] = (stream * seen.percent + 50) / 100
  }
}

// A spring loses half of what the dammed stream gave it.
fn learn_by_dam(edit round: Round, sinkhole: Size, edit found: Findings) {
  before = spring_gauges(round)
  round.play(:dam(sinkhole))
  for spring, now in spring_gauges(round) {
    if now != before[spring] {
      found[Link { sinkhole, spring }] = 2 * (before[spring] - now)
    }
  }
}

fn deduce(take round: Round) -> Findings {
  (bottles, dams, gauges) = (round.kit.bottles.size, round.kit.dams, spring_gauges(round))
  var found = Findings()
  for sinkhole in 0..bottles { learn_by_dye(edit round, sinkhole, edit found) }
  for sinkhole in bottles..min(bottles + dams, round.cave.sinkholes.size) {
    learn_by_dam(edit round, sinkhole, edit found)
  }

  // Whatever else a spring gives has to come from the last sinkhole.
  for spring, flow in gauges {
    rest = flow - found.map((link, known) => if link.spring == spring { known } else { 0 }).sum()
    if rest != 0 {
      found[Link { sinkhole: round.cave.sinkholes.size - 1, spring }] = rest
    }
  }

  found
}

test "a meadow's own kit settles every connection, and its flow" (level: Level, seed: Int) {
  set_time_limit(5m)
  round = Expedition(level, seed).round
  expect deduce(round) == Map.of(round.cave.channels, way => (way.link, Int(way.flow)))
}
