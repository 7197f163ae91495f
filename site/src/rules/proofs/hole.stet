// The lemmas behind the claims in hole.stet.
part of hole

proof fn is_found(cave: Cave, hole: Hole, stretch: Stretch, cell: Int) {
  require hole.is_over(cave) and stretches.all_in(cave).has(stretch)
  require stretch.cells(cave).get(cell) is some(it)
    and (it.spot == hole.center or it.spot.touches(hole.center))
  claim any find in hole.finds { find.stretch == stretch }

  prove is_shown(stretch.cells(cave)[cell], hole.center)
}
