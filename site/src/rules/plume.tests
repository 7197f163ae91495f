import ./samples { straight_channel }

test "dye moves on by one cell in each step, and a dam halves the steps" {
  pipe = straight_channel(4, whole_share / 2)
  var free = Plume(pipe, 800), dammed = Plume(pipe, 800)
  free.tick(pipe, false)
  dammed.tick(pipe, true)
  expect free.held == [200, 400, 200, 0]
  expect dammed.held == [400, 400, 0, 0]

  free.tick(pipe, false)
  expect free.held == [50, 200, 300, 0]
  expect free.arrivals == [0, 250]
}

test "the very last unit comes out, and then the record ends" {
  pipe = straight_channel(5, 1)
  var plume = Plume(pipe, 1)
  for _ in 0..10 { plume.tick(pipe, false) }
  expect plume.arrivals == [0, 1]
}

test "a channel that's too slow, or gets too little dye, isn't traceable" {
  expect is_traceable(straight_channel(20, 500))
  expect not is_traceable(straight_channel(30, 4))
  expect not is_traceable(Channel { ..straight_channel(20, 500), dose: 50 })
}
