import ./plume { Plume, ticks_per_second }

// How many seconds it takes for a hundredth of the dye to come out, and for nine tenths.
fn timing(way: Channel) -> (Int, Int) {
  var dye = Plume(way, way.dose), first = 0
  while dye.underground() * 10 > dye.dose {
    dye.tick(way, false)
    if dye.underground() * 100 > dye.dose * 99 { first += 1 }
  }

  (first / ticks_per_second, dye.arrivals.size / ticks_per_second)
}

// This is the field guide that the player is given.
fn suggested_by(first: Int, most: Int) -> Ground {
  if most - first <= 5 { :passage } else if most - first >= 30 { :pool } else { :gravel }
}

test "a cave fits its level, and each channel's plume gives its kind away" (
  level: Level,
  seed: Int,
) {
  set_time_limit(2m)
  cave = invent(level, seed)
  expect (cave.sinkholes.size, cave.springs.size) == (level.sinkholes, level.springs)
  expect cave.channels.size == level.channels
  springs_from_the_west = cave.channels.map(way => way.link.spring)
  expect springs_from_the_west != springs_from_the_west.sorted()
  for spring in 0..level.springs { expect cave.spring_flow(spring, []) > 0 }
  for way in cave.channels {
    (first, most) = timing(way)
    expect suggested_by(first, most) == way.kind
    expect (way.dose - bottle * way.flow / cave.stream_flow(way.link.sinkhole, [])).abs() <= 1
  }
}

// The pairs of channels that feed one spring, by their positions in the cave's list.
fn pairs_in(cave: Cave) -> List<(Int, Int)> {
  var pairs = List<(Int, Int)>()
  for second, way in cave.channels {
    for first in 0..second {
      if cave.channels[first].link.spring == way.link.spring { pairs.push((first, second)) }
    }
  }

  pairs
}

test "from Bracken Side on, a pair joins well above its spring, and another pair doesn't" (
  level: Level,
  seed: Int,
) {
  set_time_limit(2m)
  cave = invent(level, seed)
  if level is :cowslip | :hay {
    expect cave.junctions.is_empty()
    return
  }

  expect 1 <= cave.junctions.size < pairs_in(cave).size
  for meeting in cave.junctions {
    (one, other) = (cave.channels[meeting.first], cave.channels[meeting.second])
    expect pairs_in(cave).has((meeting.first, meeting.second))
    expect one.cells.first_where(cell => other.cells.any(it => it.spot == cell.spot))?.spot
      == meeting.spot
    expect cave.springs[one.link.spring].y - meeting.spot.y >= 8
    if meeting.shared_by(one).any(cell => cell.ground != :passage) {
      expect (one.kind, other.kind) == (:pool, :pool)
    }
  }
}

test "the first 20 caves of each later meadow have one or two junctions, some with a pool" {
  set_time_limit(5m)
  (level, counts) = each((Level.bracken, [1, 1]), (:frost, [1, 2]), (:owl, [1, 2]))
  caves = List.filled_by(20, k => invent(level, k + 1))
  sizes = caves.map(cave => cave.junctions.size)
  expect (sizes.min(), sizes.max()) == (counts[0], counts[1])

  pools = caves.flat_map(
    cave => cave.junctions.map(
      it => it.shared_by(cave.channels[it.first]).count(cell => cell.ground == :pool)
    )
  )
  expect pools.has(0) and pools.any(size => size > 0)
}

test "a seed decides the cave" {
  expect invent(:hay, 7) == invent(:hay, 7)
  expect invent(:hay, 7) != invent(:hay, 8)
}

// A checksum of every place, flow, cell and seep in the first 20 caves of a meadow.
fn fingerprint(level: Level) -> Int {
  var numbers = List<Int>()
  for seed in 1..=20 {
    for way in invent(level, seed).channels {
      numbers += [way.link.sinkhole, way.link.spring, Int(way.kind), way.flow, way.dose]
      for cell in way.cells { numbers += [cell.spot.x, cell.spot.y, Int(cell.ground)] }
      for seep in way.seeps { numbers += [seep.from, seep.to, seep.share] }
    }
  }

  var sum = 0
  for number in numbers { sum = (sum * 8191 + number) % 1_000_000_007 }
  sum
}

test "the first two meadows have the caves that they had before there were junctions" {
  set_time_limit(2m)
  expect (fingerprint(:cowslip), fingerprint(:hay)) == (406478664, 120357574)
}
