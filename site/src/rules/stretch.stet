// A whole channel or, where two join, either arm or the shared part. The rules follow each channel
// from end to end, but what's really under the ground is stretches.
import ./cave { Cave }
import ./channel { Cell }
import ./junction { Junction }
import ./tracing { Trace }

pub data Stretch {
  // The one or two channels that run through it, by their positions in the cave's list.
  channels: List<Size>,
  // It has this many of their cells, and they have `below` more on the way to the spring.
  length: Size,
  below: Size,
}

pub fn all_in(cave: Cave) -> List<Stretch> {
  List.filled_by(cave.channels.size, k => own(cave, k)) + cave.junctions.map(shared)
}

// The part of a channel that it has to itself.
pub fn own(cave: Cave, channel: Size) -> Stretch {
  below = cave.junctions.first_where(meeting => meeting.has(channel))?.length else 0
  Stretch { channels: [channel], length: cave.channels[channel].cells.size - below, below }
}

pub fn shared(meeting: Junction) -> Stretch {
  Stretch { channels: [meeting.first, meeting.second], length: meeting.length, below: 0 }
}

// `items` has one for each cell of one of its channels. This returns those for its own cells.
pub fn Stretch.part_of<T>(self, items: [T]) -> [T] {
  items[items.size - @below - @length..items.size - @below]
}

pub fn Stretch.cells(self, cave: Cave) -> [Cell] { @part_of(cave.channels[@channels[0]].cells) }

// `dams` lists the dammed sinkholes.
pub fn Stretch.flow_with(self, cave: Cave, dams: [Size]) -> Int {
  @channels.sum(k => cave.channels[k].flow_with(dams))
}

// The units of a bottle that are in one of its cells.
pub fn Stretch.units_in(self, cell: Size, poured: Trace) -> Int {
  @channels.sum(k => @part_of(poured.plumes[k].held)[cell])
}
