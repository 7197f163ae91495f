// A whole channel or, where two join, either arm or the shared part. The rules follow each channel
// from end to end, but what's really under the ground is stretches.
import ./cave { Cave }
import ./channel { Cell }
import ./junction { Junction }
import ./tracing { Trace }

part proofs/stretch

pub data Stretch {
  // The channel that runs through it, and the other if it's shared, by their positions in the cave.
  channel: Size,
  partner: Size? = none,
  // It has this many of their cells, and they have `below` more on the way to the spring.
  length: Size,
  below: Size,
}

pub fn all_in(cave: Cave) -> List<Stretch> {
  List.filled_by(cave.channels.size, k => own(cave, k)) + cave.junctions.map(shared)
}

// The part of a channel that it has to itself.
pub fn own(cave: Cave, channel: Size) -> Stretch {
  below = cave.junctions.first_where(meeting => meeting.has(channel))?.length else 0
  Stretch { channel, length: cave.channels[channel].cells.size - below, below }
}

pub fn shared(meeting: Junction) -> Stretch {
  Stretch { channel: meeting.first, partner: meeting.second, length: meeting.length, below: 0 }
}

// `items` has one for each cell of one of its channels. This returns those for its own cells.
pub fn Stretch.part_of<T>(self, items: [T]) -> [T] {
  items[items.size - @below - @length..items.size - @below]
}

pub fn Stretch.cells(self, cave: Cave) -> [Cell] { @part_of(cave.channels[@channel].cells) }

// `dams` lists the dammed sinkholes.
pub fn Stretch.flow_with(self, cave: Cave, dams: [Size]) -> Int {
  added = if @partner is some(k) { cave.channels[k].flow_with(dams) } else { 0 }
  cave.channels[@channel].flow_with(dams) + added
}

// The units of a bottle that are in one of its cells.
pub fn Stretch.units_in(self, cell: Size, poured: Trace) -> Int {
  claim result == @held_in(cell, poured)

  added = if @partner is some(k) { @part_of(poured.plumes[k].held)[cell] } else { 0 }
  @part_of(poured.plumes[@channel].held)[cell] + added
}

// The same for a claim, in which it can't panic.
pub spec fn Stretch.held_in(self, cell: Int, poured: Trace) -> Int {
  @held_by(@channel, cell, poured) + if @partner is some(k) { @held_by(k, cell, poured) } else { 0 }
}

spec fn Stretch.held_by(self, channel: Size, cell: Int, poured: Trace) -> Int {
  part = poured.plumes.get(channel) else return 0
  part.held.get(part.held.size - @below - @length + cell) else 0
}

// A shared stretch carries just the sum of its arms' water, and a dam takes half of its own arm's.
pub proof fn shared_water_adds_up(cave: Cave, meeting: Junction, dams: [Size]) {
  require cave.junctions.has(meeting)
  claim shared(meeting).flow_with(cave, dams)
    == own(cave, meeting.first).flow_with(cave, dams)
      + own(cave, meeting.second).flow_with(cave, dams)
  claim every k, way in cave.channels {
    own(cave, k).flow_with(cave, dams)
      == if dams.has(way.link.sinkhole) { way.flow / 2 } else { way.flow }
  }
}

spec fn Stretch.holds(self, poured: Trace) -> Int {
  range_list(0, @length).sum(cell => @held_in(cell, poured))
}

// No dye is lost or doubled at a junction: what's underground in its two channels is just what the
// two arms and the shared stretch hold.
pub proof fn shared_dye_adds_up(cave: Cave, meeting: Junction, poured: Trace) {
  require cave.junctions.has(meeting) and poured.follows(cave)
  claim own(cave, meeting.first).holds(poured)
      + own(cave, meeting.second).holds(poured)
      + shared(meeting).holds(poured)
    == poured.plumes[meeting.first].held.sum() + poured.plumes[meeting.second].held.sum()

  parts_meet(cave, meeting)
  cells_add_up(own(cave, meeting.first), poured, own(cave, meeting.first).length)
  cells_add_up(own(cave, meeting.second), poured, own(cave, meeting.second).length)
  cells_add_up(shared(meeting), poured, meeting.length)
}

// No other junction has either channel, so each arm ends just where this one's stretch begins.
pub proof fn parts_meet(cave: Cave, meeting: Junction) {
  require cave.junctions.has(meeting)
  claim own(cave, meeting.first).below == meeting.length
    and own(cave, meeting.second).below == meeting.length
  claim if all_in(cave) returns all {
    all.has(own(cave, meeting.first))
      and all.has(own(cave, meeting.second))
      and all.has(shared(meeting))
  }
}
