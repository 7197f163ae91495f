import ./grid { Spot }
import ./samples { joining }

// In this cave, A runs to Willow, B through a pool to Mill, and C to Otter.
fn with_one_true_mark() -> Expedition {
  var visit = Expedition(:cowslip, 1)
  visit.play(:pour(:green, 1))
  visit.add_mark(Mark { link: joining(1, 2), kind: :pool, route: [] })
  visit
}

test "nothing that's done after seeing the answer counts" {
  var visit = with_one_true_mark()
  visit.reveal_ground()
  judged = copy visit

  visit.add_mark(Mark { link: joining(0, 0), kind: :gravel, route: [] })
  visit.erase_mark(joining(1, 2))
  visit.add_pin(0, Spot { x: 20, y: 20 })
  visit.play(each(Move.pour(:pink, 0), :dam(0), :bore(Spot { x: 20, y: 20 })))
  visit.reveal_ground()
  expect visit == judged and visit.score() == 150
}

test "going on twice skips no meadow, and counts the points once" {
  var visit = with_one_true_mark()
  visit.reveal_ground()
  for _ in 0..2 { visit.next_meadow() }
  expect (visit.level, visit.earlier_points) == (:hay, 150)
  expect visit.round.cave == geology.invent(:hay, 2)
  expect visit.round.kit == Kit { bottles: [:green, :pink, :blue], dams: 1, borings: 4 }
}

test "a pin is final too, and its points are carried to the next meadow" {
  var visit = Expedition(:bracken, 7)
  meeting = copy visit.round.cave.junctions[0]
  visit.add_pin(meeting.spring, meeting.spot)
  visit.reveal_ground()
  judged = copy visit

  each(visit.add_pin(meeting.spring, Spot { x: 0, y: 0 }), visit.erase_pin(meeting.spring))
  expect visit == judged
  visit.next_meadow()
  expect visit.earlier_points == 150 and visit.sketch.pins.is_empty() and visit.score() == 0
}

test "a meadow that's chosen straight away is the one that its address opens" {
  var visit = Expedition(:cowslip, 7)
  level = each(Level.all)

  // Waiting, a refused move and a change of mind make no difference.
  visit.tick()
  expect visit.play(:dam(3)) fails _
  visit.choose_meadow(:hay)
  visit.choose_meadow(level)
  expect visit == Expedition(level, 7)
}

test "a cave that has been tried, sketched or seen doesn't come back, even by way of another" {
  var visit = Expedition(:bracken, 7)
  each(
    visit.play(each(Move.pour(:green, 0), :dam(0), :bore(Spot { x: 20, y: 20 }))),
    visit.add_mark(Mark { link: joining(0, 0), kind: :pool, route: [] }),
    visit.add_pin(0, Spot { x: 20, y: 20 }),
    visit.reveal_ground(),
  )
  if each(false, true) { visit.choose_meadow(:cowslip) }
  visit.choose_meadow(:bracken)
  expect visit == Expedition(:bracken, 8) and visit.round.cave != geology.invent(:bracken, 7)
}

test "choosing keeps a finished round's points, once, and doesn't score an unfinished one" {
  (is_finished, points) = each((true, 150), (false, 0))
  var visit = with_one_true_mark()
  if is_finished { visit.reveal_ground() }
  for level in [Level.owl, :hay] { visit.choose_meadow(level) }
  expect visit == Expedition { ..Expedition(:hay, 2), earlier_points: points }

  visit.reveal_ground()
  visit.next_meadow()
  expect visit == Expedition { ..Expedition(:bracken, 3), earlier_points: points }
}

test "the largest seed is followed by the smallest" {
  var visit = Expedition(:cowslip, Int.max_value())
  visit.reveal_ground()
  visit.choose_meadow(:cowslip)
  expect visit == Expedition(:cowslip, Int.min_value())
}
