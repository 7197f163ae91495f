import ./channel { bottle, whole_share }
import ./geology
import ./levels { Level }
import ./plume { longest_wait }
import ./samples { n_cave, n_channels, y_cave }

fn small_round() -> Round {
  Round(n_cave(), Kit { bottles: [:green, :pink], dams: 1, borings: 2 })
}

test "a bottle divides between the springs that its sinkhole feeds" {
  var round = small_round()
  round.play(:pour(:pink, 0))
  round.play(:pour(:green, 1))
  for _ in 0..200 { round.tick() }
  expect round.traces.map(it => (it.dye, it.emerged_at(0), it.emerged_at(1), it.underground()))
    == [(:pink, 750_000, 250_000, 0), (:green, 0, 1_000_000, 0)]
}

test "a dam doubles the time that its own stream's dye takes, and no other's" {
  var round = small_round()
  round.play(:pour(:pink, 0))
  round.play(:pour(:green, 1))
  round.play(:dam(1))
  for _ in 0..50 { round.tick() }
  expect round.traces[0].first_seen(0) == 11
  expect round.traces[1].first_seen(1) == 22
}

test "a bottle counts as slowed from just when it fell behind one with no dam" (
  pour_at: u8,
  dam_at: u8,
  is_own_stream: Bool,
) {
  var free = small_round(), dammed = small_round()
  var fell_behind: Int? = none
  for tick in 0..300 {
    if tick == dam_at {
      dammed.play(:dam(if is_own_stream { 0 } else { 1 }))
    }

    if tick == pour_at {
      free.play(:pour(:green, 0))
      dammed.play(:pour(:green, 0))
    }

    free.tick()
    dammed.tick()
    if fell_behind is none
        and tick >= pour_at
        and dammed.traces[0].plumes != free.traces[0].plumes {
      fell_behind = tick - pour_at
    }
  }

  expect dammed.traces[0].slowed_from() == fell_behind
}

// Green goes into the first sinkhole and pink into the second, and they run for ten seconds.
fn after_dams_on(dams: [Size], dam_at: Int = 0) -> Round {
  var round = Round(y_cave(), Kit { bottles: [:green, :pink], dams: 2 })
  round.play(:pour(:green, 0))
  round.play(:pour(:pink, 1))
  for tick in 0..200 {
    if tick == dam_at {
      for sinkhole in dams { round.play(:dam(sinkhole)) }
    }

    round.tick()
  }

  round
}

// When the green showed by its own channel and by the joined one, and when the pink did.
fn delays_with(dams: [Size]) -> List<Int?> {
  [green, pink] = after_dams_on(dams).traces else panic("two were poured")
  [green.first_seen(0), green.first_seen(1), pink.first_seen(1)]
}

test "a dam on either stream halves the speed of both joined channels, and two do no more" {
  expect delays_with([]) == [11, 11, 11]
  expect delays_with([1]) == [11, 23, 22]
  expect delays_with([0]) == [22, 23, 22]
  expect delays_with([0, 1]) == [22, 23, 22]
}

test "a dam on a joined stream leaves a sinkhole's other plume just as it was" {
  green = after_dams_on([1], dam_at: 7).traces[0]
  expect green.plumes[0] == after_dams_on([]).traces[0].plumes[0]
  expect (green.slowed_toward(0), green.slowed_toward(1)) == (none, 7)
  expect (green.emerged_at(0), green.emerged_at(1)) == (750_000, 250_000)
}

test "the kit runs out, and a mistake costs nothing" {
  var round = small_round()
  expect round.play(:pour(:green, 2)) fails Refusal.no_sinkhole
  round.play(:pour(:green, 0))
  expect round.play(:pour(:green, 1)) fails Refusal.empty_bottle

  expect round.play(:dam(2)) fails Refusal.no_sinkhole
  round.play(:dam(0))
  expect round.play(:dam(0)) fails Refusal.already_dammed
  expect round.play(:dam(1)) fails Refusal.no_dams

  round.play(:bore(Spot { x: 9, y: 9 }))
  expect round.play(:bore(Spot { x: 10, y: 10 })) fails Refusal.already_bored
  round.play(:bore(Spot { x: 12, y: 9 }))
  expect round.play(:bore(Spot { x: 30, y: 9 })) fails Refusal.no_borings
  expect round.kit == Kit { bottles: [:pink] }
}

// The slanting channel gets this many units, and they all arrive in the same step.
fn cave_with_a_trickle(units: Int) -> Cave? {
  var channels = n_channels()
  (channels[0].dose, channels[1].dose) = (bottle - units, units)
  for edit seep in channels[1].seeps { seep.share = whole_share }
  Cave.of(samples.sinkholes, samples.springs, channels)
}

test "the faintest connection that's allowed has 80 units, and shows in a real round" {
  expect cave_with_a_trickle(79) is none
  cave = cave_with_a_trickle(80) else panic("80 units are enough")
  var round = Round(cave, Kit { bottles: [:green], dams: 1 })
  (is_dammed, delay) = each((false, 9), (true, 19))
  if is_dammed { round.play(:dam(0)) }
  round.play(:pour(:green, 0))
  for _ in 0..20 { round.tick() }
  expect round.traces[0].first_seen(1) == delay
}

fn has_shown(round: Round, link: Link) -> Bool {
  round.traces[link.sinkhole].first_seen(link.spring) is not none
}

test "dye shows at just the connected springs, whenever a dam is built" (
  level: Level,
  seed: Int,
  dam_at: u8?,
) {
  set_time_limit(2m)
  var round = Round(geology.invent(level, seed), Kit { bottles: Dye.all, dams: 6 })
  for sinkhole in 0..level.sinkholes { round.play(:pour(Dye.all[sinkhole], sinkhole)) }
  for tick in 0..(if dam_at is none { longest_wait } else { 2 * longest_wait }) {
    if dam_at is some(chosen) and chosen == tick {
      for sinkhole in 0..level.sinkholes { round.play(:dam(sinkhole)) }
    }

    round.tick()
    if tick % 50 == 0 and round.cave.channels.all(way => has_shown(round, way.link)) { break }
  }

  for sinkhole, poured in round.traces {
    for spring in 0..level.springs {
      link = Link { sinkhole, spring }
      expect has_shown(round, link) == round.cave.joins(link)
    }

    at_springs = List.filled_by(level.springs, spring => poured.emerged_at(spring))
    expect at_springs.sum() + poured.underground() == bottle
  }
}
