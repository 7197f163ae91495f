import ./samples { straight_channel }

expect straight_channel(5, 100).is_unbroken()

test "a seep can't skip a cell, or lead out of the channel" {
  var broken = straight_channel(5, 100)
  broken.seeps.push(Seep { from: 0, to: each(0, 2, 5), share: 100 })
  expect not broken.is_unbroken()
}

test "a cell whose only way out is uphill is a dead end" {
  var broken = straight_channel(5, 100)
  broken.seeps[3].to = 2
  expect not broken.is_unbroken()
}
