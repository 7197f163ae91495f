import ./samples { joining, n_cave, n_channels }

test "the gauges add up the channels, and a dam halves those below it" {
  cave = n_cave()
  expect [cave.stream_flow(0, []), cave.stream_flow(1, [])] == [16, 10]
  expect [cave.spring_flow(0, []), cave.spring_flow(1, [])] == [12, 14]
  expect [cave.stream_flow(0, [0]), cave.stream_flow(1, [0])] == [8, 10]
  expect [cave.spring_flow(0, [0]), cave.spring_flow(1, [0])] == [6, 12]
  expect cave.joins(joining(0, 1)) and not cave.joins(joining(1, 0))
}

type Flaw = wrong_spring | dead_end | too_faint | repeated | spilled

test "an unfair cave is refused" (flaw: Flaw) {
  var channels = n_channels()
  match flaw {
    :wrong_spring => channels[2].link.spring = 0
    :dead_end => channels[0].seeps.truncate(5)
    :too_faint => (channels[0].dose, channels[1].dose) = (999_800, 200)
    :repeated => channels[1] = Channel { ..channels[0], dose: 250_000 }
    :spilled => channels[2].dose = 999_999
  }

  expect Cave.of(samples.sinkholes, samples.springs, channels) is none
}

test "a channel is refused unless its cells are of the kind that it's scored on" {
  expect kinds_accepted_for([]) == [:passage]
  expect kinds_accepted_for([:pool]) == [:pool]
  expect kinds_accepted_for([:gravel, :gravel]) == [:gravel]
  expect kinds_accepted_for([:pool, :gravel]) == []
}

// Puts these grounds in the middle of an open passage, and tries calling it each kind.
fn kinds_accepted_for(middle: [Ground]) -> List<Ground> {
  Ground.all.filter(kind => {
    var channels = n_channels()
    channels[0].kind = kind
    for k, ground in middle { channels[0].cells[10 + k].ground = ground }
    Cave.of(samples.sinkholes, samples.springs, channels) is not none
  })
}
