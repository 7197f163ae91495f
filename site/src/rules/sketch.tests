import ./samples { joining }

test "a route has no gaps, however far the pointer jumps" (stops: List<Spot>) {
  var route = List<Spot>()
  for stop in stops { draw_to(edit route, stop) }
  expect route.first() == stops.first() and route.last() == stops.last()
  for k in 1..route.size { expect route[k].touches(route[k - 1]) }
}

test "marking a connection again replaces it, and erasing leaves the others" {
  var sketch = Sketch()
  sketch.add(Mark { link: joining(0, 0), kind: :pool, route: [] })
  sketch.add(Mark { link: joining(0, 1), kind: :pool, route: [] })
  sketch.add(Mark { link: joining(0, 0), kind: :gravel, route: [] })
  sketch.erase(joining(0, 1))
  expect sketch.marks.map((link, mark) => (link, mark.kind)) == [(joining(0, 0), :gravel)]
}
