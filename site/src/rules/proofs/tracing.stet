// The lemmas behind the claims in tracing.stet.
part of tracing

spec fn total_before(plumes: [Plume], spring: Int) -> Int {
  plumes.sum(part => if part.spring < spring { part.arrivals.sum() } else { 0 })
}

proof fn springs_add_up(plumes: [Plume], springs: Size) {
  claim range_list(0, springs).sum(spring => total_at(plumes, spring))
    == total_before(plumes, springs)

  if springs > 0 { springs_add_up(plumes, springs - 1) }
}

proof fn parts_add_up(plumes: [Plume], springs: Size) {
  require every part in plumes { part.spring < springs }
  claim total_before(plumes, springs) + plumes.sum(part => part.held.sum())
    == plumes.sum(part => part.dose)

  if plumes.size > 0 { parts_add_up(plumes[1..], springs) }
}

// No other channel has the same two ends, so a connection's readings are those of its own plume.
proof fn readings_come_from(poured: Trace, cave: Cave, k: Size) {
  require poured.follows(cave) and k < cave.channels.size and poured.plumes[k].dose > 0

  spec spring = cave.channels[k].link.spring
  claim poured.readings(spring) == poured.plumes[k].arrivals
  claim total_at(poured.plumes, spring) == poured.plumes[k].arrivals.sum()
}

proof fn totals_grow(before: [Plume], after: [Plume], spring: Size) {
  require after.size == before.size
  require every k, was in before {
    after[k].spring == was.spring and after[k].arrivals.starts_with(was.arrivals)
  }

  claim total_at(after, spring) >= total_at(before, spring)

  if before.size > 0 {
    (was, now) = (before[0].arrivals, after[0].arrivals)
    prove now == was + now[was.size..]
    totals_grow(before[1..], after[1..], spring)
  }
}
