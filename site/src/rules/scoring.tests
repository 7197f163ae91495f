import ./samples { joining, n_cave }
import ./sketch { draw_to }

fn exact_mark(way: Channel) -> Mark {
  Mark { link: way.link, kind: way.kind, route: way.cells.map(cell => cell.spot) }
}

fn judged(marks: [Mark]) -> List<Verdict> {
  var drawn = Sketch()
  for mark in marks { drawn.add(mark) }
  judge(n_cave(), drawn)
}

test "an exact sketch gets every point, and an empty one gets none" {
  expect score(judged(n_cave().channels.map(exact_mark))) == 600
  expect perfect_score(n_cave()) == 600
  expect score(judged([])) == 0
}

test "a wrong kind, a missed channel and a false mark are each judged" {
  wrong_kind = Mark { ..exact_mark(n_cave().channels[1]), kind: :pool }
  false_mark = Mark { link: joining(1, 0), kind: :pool, route: [] }
  verdicts = judged([false_mark, wrong_kind])
  expect verdicts.map(it => it.outcome)
    == [:missed(:passage), :found(:gravel, :pool, 100), :missed(:passage), :imagined]
  expect score(verdicts) == 50
  expect score(judged([false_mark])) == 0
}

test "a line is scored by how much of it is right, and a scribble gets little" {
  way = n_cave().channels[0]
  exact = exact_mark(way)
  expect closeness_of(Mark { ..exact, route: exact.route[..5] }, way) == 33
  expect closeness_of(Mark { ..exact, route: exact.route[0].spots_within(99) }, way) == 5
}

test "wiggling the pencil on the sinkhole doesn't make up for a scribble" {
  way = n_cave().channels[0]
  exact = exact_mark(way)
  wiggle = List.filled_by(20_000, k => exact.route[k % 2])
  expect closeness_of(Mark { ..exact, route: wiggle + exact.route[0].spots_within(99) }, way) == 5
}

test "a line is scored by where it goes, however often it goes there" (
  stops: List<Spot>,
  back: u8,
) {
  for way in n_cave().channels {
    var mark = exact_mark(way)
    for stop in stops { draw_to(edit mark.route, stop) }
    once = closeness_of(mark, way)

    mark.route += mark.route.reversed()[..min(back, mark.route.size)]
    expect closeness_of(mark, way) == once
  }
}
