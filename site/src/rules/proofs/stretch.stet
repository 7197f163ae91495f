// The lemmas behind the claims in stretch.stet.
part of stretch

// The first few cells of a stretch hold what its channels hold there.
proof fn cells_add_up(stretch: Stretch, poured: Trace, count: Size) {
  require count <= stretch.length and stretch.fits(stretch.channel, poured)
  require stretch.partner is none or (stretch.partner is some(k) and stretch.fits(k, poured))
  claim range_list(0, count).sum(cell => stretch.held_in(cell, poured))
    == stretch.held_at_top(stretch.channel, count, poured)
      + if stretch.partner is some(k) { stretch.held_at_top(k, count, poured) } else { 0 }

  if count > 0 { cells_add_up(stretch, poured, count - 1) }
}

spec fn Stretch.fits(self, channel: Size, poured: Trace) -> Bool {
  channel < poured.plumes.size and @below + @length <= poured.plumes[channel].held.size
}

spec fn Stretch.held_at_top(self, channel: Size, count: Size, poured: Trace) -> Int {
  held = poured.plumes[channel].held
  top = held.size - @below - @length
  held[top..top + count].sum()
}
