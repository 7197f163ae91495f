import ./grid { Spot }
import ./samples { joining }

// In this cave, A runs to Willow, B through a pool to Mill, and C to Otter.
fn with_one_true_mark() -> Expedition {
  var visit = Expedition(:cowslip, 1)
  visit.play(:pour(:green, 1))
  visit.add_mark(Mark { link: joining(1, 2), kind: :pool, route: [] })
  visit
}

test "nothing that's done after seeing the answer counts" {
  var visit = with_one_true_mark()
  visit.reveal_ground()
  judged = copy visit

  visit.add_mark(Mark { link: joining(0, 0), kind: :gravel, route: [] })
  visit.erase_mark(joining(1, 2))
  visit.add_pin(0, Spot { x: 20, y: 20 })
  visit.play(each(Move.pour(:pink, 0), :dam(0), :bore(Spot { x: 20, y: 20 })))
  visit.reveal_ground()
  expect visit == judged and visit.score() == 150
}

test "going on twice skips no meadow, and counts the points once" {
  var visit = with_one_true_mark()
  visit.reveal_ground()
  for _ in 0..2 { visit.next_meadow() }
  expect (visit.level, visit.earlier_points) == (:hay, 150)
  expect visit.round.cave == geology.invent(:hay, 2)
  expect visit.round.kit == Kit { bottles: [:green, :pink, :blue], dams: 1, borings: 4 }
}

test "a pin is final too, and its points are carried to the next meadow" {
  var visit = Expedition(:bracken, 7)
  meeting = copy visit.round.cave.junctions[0]
  visit.add_pin(meeting.spring, meeting.spot)
  visit.reveal_ground()
  judged = copy visit

  each(visit.add_pin(meeting.spring, Spot { x: 0, y: 0 }), visit.erase_pin(meeting.spring))
  expect visit == judged
  visit.next_meadow()
  expect visit.earlier_points == 150 and visit.sketch.pins.is_empty() and visit.score() == 0
}
