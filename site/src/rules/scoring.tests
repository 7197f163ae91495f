import ./samples { joining, n_cave, y_cave }
import ./sketch { draw_to }

fn exact_mark(way: Channel) -> Mark {
  Mark { link: way.link, kind: way.kind, route: way.cells.map(cell => cell.spot) }
}

fn judged(marks: [Mark]) -> List<Verdict> {
  var drawn = Sketch()
  for mark in marks { drawn.add(mark) }
  judge(n_cave(), drawn)
}

test "an exact sketch gets every point, and an empty one gets none" {
  expect score(judged(n_cave().channels.map(exact_mark)), []) == 600
  expect perfect_score(n_cave()) == 600
  expect score(judged([]), []) == 0
}

test "a wrong kind, a missed channel and a false mark are each judged" {
  wrong_kind = Mark { ..exact_mark(n_cave().channels[1]), kind: :pool }
  false_mark = Mark { link: joining(1, 0), kind: :pool, route: [] }
  verdicts = judged([false_mark, wrong_kind])
  expect verdicts.map(it => it.outcome)
    == [:missed(:passage), :found(:gravel, :pool, 100), :missed(:passage), :imagined]
  expect score(verdicts, []) == 50
  expect score(judged([false_mark]), []) == 0
}

test "a line is scored by how much of it is right, and a scribble gets little" {
  way = n_cave().channels[0]
  exact = exact_mark(way)
  expect closeness_of(Mark { ..exact, route: exact.route[..5] }, way) == 33
  expect closeness_of(Mark { ..exact, route: exact.route[0].spots_within(99) }, way) == 5
}

test "wiggling the pencil on the sinkhole doesn't make up for a scribble" {
  way = n_cave().channels[0]
  exact = exact_mark(way)
  wiggle = List.filled_by(20_000, k => exact.route[k % 2])
  expect closeness_of(Mark { ..exact, route: wiggle + exact.route[0].spots_within(99) }, way) == 5
}

test "a line is scored by where it goes, however often it goes there" (
  stops: List<Spot>,
  back: u8,
) {
  for way in n_cave().channels {
    var mark = exact_mark(way)
    for stop in stops { draw_to(edit mark.route, stop) }
    once = closeness_of(mark, way)

    mark.route += mark.route.reversed()[..min(back, mark.route.size)]
    expect closeness_of(mark, way) == once
  }
}

// The Y's junction is at (20, 15), and is the second spring's.
fn score_with(pins: [(Size, Int, Int)], marks: [Mark] = []) -> Int {
  var drawn = Sketch()
  for mark in marks { drawn.add(mark) }
  for (spring, x, y) in pins { drawn.add_pin(spring, Spot { x, y }) }
  score(judge(y_cave(), drawn), judge_pins(y_cave(), drawn.pins))
}

test "a pin earns 100 for the right spring, and 50 more within three cells" {
  expect score_with([(1, 20, 12)]) == 150 and score_with([(1, 22, 17)]) == 150
  expect score_with([(1, 20, 11)]) == 100 and score_with([(1, 23, 16)]) == 100
  expect score_with([(1, 20, 15), (1, 0, 0)]) == 100
}

test "a false pin costs 100 wherever it is, and only the whole total stops at 0" {
  expect score_with([(1, 20, 15), (0, 20, 15)]) == 50
  expect score_with([(0, 20, 15)]) == 0
  expect score_with([(0, 20, 15)], marks: [exact_mark(y_cave().channels[0])]) == 100
  expect score_with([(1, 20, 15)], marks: [Mark { link: joining(1, 0), kind: :pool, route: [] }])
    == 50
}

test "joined channels are each scored from end to end, and a perfect score has the junction too" {
  expect score_with([(1, 20, 15)], marks: y_cave().channels.map(exact_mark)) == 750
  expect perfect_score(y_cave()) == 750
}
