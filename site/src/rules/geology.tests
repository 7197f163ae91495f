import ./plume { Plume, ticks_per_second }

// How many seconds it takes for a hundredth of the dye to come out, and for nine tenths.
fn timing(way: Channel) -> (Int, Int) {
  var dye = Plume(way, way.dose), first = 0
  while dye.underground() * 10 > dye.dose {
    dye.tick(way, false)
    if dye.underground() * 100 > dye.dose * 99 { first += 1 }
  }

  (first / ticks_per_second, dye.arrivals.size / ticks_per_second)
}

// This is the field guide that the player is given.
fn suggested_by(first: Int, most: Int) -> Ground {
  if most - first <= 5 { :passage } else if most - first >= 30 { :pool } else { :gravel }
}

test "a cave fits its level, and each channel's plume gives its kind away" (
  level: Level,
  seed: Int,
) {
  set_time_limit(2m)
  cave = invent(level, seed)
  expect (cave.sinkholes.size, cave.springs.size) == (level.sinkholes, level.springs)
  expect cave.channels.size == level.channels
  springs_from_the_west = cave.channels.map(way => way.link.spring)
  expect springs_from_the_west != springs_from_the_west.sorted()
  for spring in 0..level.springs { expect cave.spring_flow(spring, []) > 0 }
  for way in cave.channels {
    (first, most) = timing(way)
    expect suggested_by(first, most) == way.kind
    expect (way.dose - bottle * way.flow / cave.stream_flow(way.link.sinkhole, [])).abs() <= 1
  }
}

test "a seed decides the cave" {
  expect invent(:hay, 7) == invent(:hay, 7)
  expect invent(:hay, 7) != invent(:hay, 8)
}

// A checksum of every place, flow, cell and seep in the first 20 caves of a meadow.
fn fingerprint(level: Level) -> Int {
  var numbers = List<Int>()
  for seed in 1..=20 {
    for way in invent(level, seed).channels {
      numbers += [way.link.sinkhole, way.link.spring, Int(way.kind), way.flow, way.dose]
      for cell in way.cells { numbers += [cell.spot.x, cell.spot.y, Int(cell.ground)] }
      for seep in way.seeps { numbers += [seep.from, seep.to, seep.share] }
    }
  }

  var sum = 0
  for number in numbers { sum = (sum * 8191 + number) % 1_000_000_007 }
  sum
}

test "the first two meadows have the caves that they had before there were junctions" {
  set_time_limit(2m)
  expect (fingerprint(:cowslip), fingerprint(:hay)) == (406478664, 120357574)
}
