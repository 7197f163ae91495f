import ./samples { joining, n_cave, n_channels, y_cave, y_channels, y_junction }

test "the gauges add up the channels, and a dam halves those below it" {
  cave = n_cave()
  expect [cave.stream_flow(0, []), cave.stream_flow(1, [])] == [16, 10]
  expect [cave.spring_flow(0, []), cave.spring_flow(1, [])] == [12, 14]
  expect [cave.stream_flow(0, [0]), cave.stream_flow(1, [0])] == [8, 10]
  expect [cave.spring_flow(0, [0]), cave.spring_flow(1, [0])] == [6, 12]
  expect cave.joins(joining(0, 1)) and not cave.joins(joining(1, 0))
}

type Flaw = wrong_spring | dead_end | too_faint | repeated | spilled

test "an unfair cave is refused" (flaw: Flaw) {
  var channels = n_channels()
  match flaw {
    :wrong_spring => channels[2].link.spring = 0
    :dead_end => channels[0].seeps.truncate(5)
    :too_faint => (channels[0].dose, channels[1].dose) = (999_800, 200)
    :repeated => channels[1] = Channel { ..channels[0], dose: 250_000 }
    :spilled => channels[2].dose = 999_999
  }

  expect Cave.of(samples.sinkholes, samples.springs, channels) is none
}

test "a channel is refused unless its cells are of the kind that it's scored on" {
  expect kinds_accepted_for([]) == [:passage]
  expect kinds_accepted_for([:pool]) == [:pool]
  expect kinds_accepted_for([:gravel, :gravel]) == [:gravel]
  expect kinds_accepted_for([:pool, :gravel]) == []
}

// Puts these grounds in the middle of an open passage, and tries calling it each kind.
fn kinds_accepted_for(middle: [Ground]) -> List<Ground> {
  Ground.all.filter(kind => {
    var channels = n_channels()
    channels[0].kind = kind
    for k, ground in middle { channels[0].cells[10 + k].ground = ground }
    Cave.of(samples.sinkholes, samples.springs, channels) is not none
  })
}

test "a dam takes only its own stream's water from a spring whose channels join" {
  cave = y_cave()
  expect [cave.spring_flow(1, []), cave.spring_flow(1, [0]), cave.spring_flow(1, [1])]
    == [14, 12, 9]
  expect cave.stream_flow(0, [1]) == 16
}

type BadJunction =
  | misplaced
  | not_the_first_shared_cell
  | other_spring
  | one_channel
  | no_such_channel
  | twice
  | unlike_ground
  | unlike_speed
  | backflow

test "a junction is refused unless its channels really run as one from there" {
  var channels = y_channels(), junctions: List<Junction> = [y_junction]
  match each(BadJunction.all) {
    :misplaced => junctions[0].spot.x += 1
    :not_the_first_shared_cell =>
      (junctions[0].spot, junctions[0].length) = (Spot { x: 21, y: 16 }, 10)
    :other_spring => junctions[0].spring = 0
    :one_channel => junctions[0].first = 2
    :no_such_channel => junctions[0].second = 3
    :twice => junctions.push(y_junction)
    :unlike_ground => (channels[1].kind, channels[1].cells[15].ground) = (:pool, :pool)
    :unlike_speed => channels[1].seeps[15].share = 2047
    :backflow => for k in [1, 2] { channels[k].seeps.push(Seep { from: 10, to: 9, share: 9 }) }
  }

  expect Cave.of(samples.sinkholes, samples.springs, channels) is not none
  expect Cave.of(samples.sinkholes, samples.springs, channels, junctions: junctions) is none
}

test "a junction has to be six rows below the sinkholes, and eight above the springs" {
  rows = List.filled_by(40, y => y).filter(y => {
    Junction { ..y_junction, spot: Spot { x: 20, y } }.is_in_the_open(
      samples.sinkholes, samples.springs,
    )
  })

  expect (rows.first(), rows.last()) == (11, 17)
}
