// Everything that's hidden under one meadow. A Cave can only be made by Cave.of, which refuses any
// that would be unfair to the player.
import ./channel { Channel, Ground, Link, Seep, bottle, total_dose }
import ./grid { Spot }
import ./junction { Junction }
import ./plume { is_traceable, will_show }

pub type Cave {
  pub readonly sinkholes: List<Spot>,
  pub readonly springs: List<Spot>,
  pub readonly channels: List<Channel>,
  pub readonly junctions: List<Junction>,
}
  claim every way in @channels { runs_between(way, @sinkholes, @springs) }
  claim every way in @channels { way.is_unbroken() and will_show(way) }
  claim every way in @channels { way.is_true_to_kind() }
  // No two channels join the same sinkhole and spring, so a mark has just one right answer.
  claim every way in @channels { @channels.count(other => other.link == way.link) == 1 }
  // The channels that leave a sinkhole take all of a bottle between them.
  claim every sinkhole in 0..@sinkholes.size { total_dose(@channels, sinkhole) == bottle }
  claim every meeting in @junctions {
    meeting.is_true_of(@channels) and meeting.is_in_the_open(@sinkholes, @springs)
  }
  // A spring has one junction at most, so a pin has just one right answer.
  claim every meeting in @junctions {
    @junctions.count(other => other.spring == meeting.spring) == 1
  }

pub fn Cave.of(
  sinkholes: [Spot],
  springs: [Spot],
  take channels: List<Channel>,
  junctions: [Junction] = [],
) -> Cave? {
  if not junctions.all(it => it.is_true_of(channels)) { return none }
  if not junctions.all(it => it.is_in_the_open(sinkholes, springs)) { return none }
  if not junctions.all(it => junctions.count(other => other.spring == it.spring) == 1) {
    return none
  }

  if not channels.all(way => runs_between(way, sinkholes, springs)) { return none }
  if not channels.all(way => way.is_unbroken() and is_traceable(way)) { return none }
  if not channels.all(way => way.is_true_to_kind()) { return none }
  if not channels.all(way => channels.count(other => other.link == way.link) == 1) { return none }
  for sinkhole in 0..sinkholes.size {
    if total_dose(channels, sinkhole) != bottle { return none }
  }

  Cave { sinkholes, springs, channels, junctions }
}

fn runs_between(way: Channel, sinkholes: [Spot], springs: [Spot]) -> Bool {
  way.cells.size >= 2
    and sinkholes.get(way.link.sinkhole) == way.cells[0].spot
    and springs.get(way.link.spring) == way.cells[way.cells.size - 1].spot
}

pub fn Cave.joins(self, link: Link) -> Bool { @channels.any(way => way.link == link) }

// Whether dye moves at half speed in this channel. A dam on either of two joined channels' streams
// slows them both.
pub fn Cave.is_slowed(self, link: Link, dams: [Size]) -> Bool {
  dams.has(link.sinkhole) or @junctions.any(meeting => {
    (one, other) = (@channels[meeting.first].link, @channels[meeting.second].link)
    (link == one and dams.has(other.sinkhole)) or (link == other and dams.has(one.sinkhole))
  })
}

// What the stream into a sinkhole carries, in liters a second. `dams` lists the dammed sinkholes.
pub fn Cave.stream_flow(self, sinkhole: Size, dams: [Size]) -> Int {
  @channels.sum(way => if way.link.sinkhole == sinkhole { way.flow_with(dams) } else { 0 })
}

pub fn Cave.spring_flow(self, spring: Size, dams: [Size]) -> Int {
  @channels.sum(way => way.flow_into(spring, dams))
}

// A new dam lowers each spring that its stream feeds by at least 2 liters a second, and no other.
pub proof fn dams_tell_the_truth(cave: Cave, link: Link, before: [Size], after: [Size]) {
  require not before.has(link.sinkhole) and after == before + [link.sinkhole]

  spec fall = cave.spring_flow(link.spring, before) - cave.spring_flow(link.spring, after)
  claim if cave.joins(link) { fall >= 2 } else { fall == 0 }
}

// Joined channels move as one, and a dam slows nothing but its own channels and those that join
// them.
pub proof fn joined_channels_move_as_one(cave: Cave, dams: [Size]) {
  claim every meeting in cave.junctions {
    (one, other) = (cave.channels[meeting.first].link, cave.channels[meeting.second].link)
    is_dammed = dams.has(one.sinkhole) or dams.has(other.sinkhole)
    cave.is_slowed(one, dams) == is_dammed and cave.is_slowed(other, dams) == is_dammed
  }

  claim every k, way in cave.channels {
    cave.junctions.any(meeting => meeting.has(k))
      or cave.is_slowed(way.link, dams) == dams.has(way.link.sinkhole)
  }
}

// A player who names the ground that a channel runs through is never told that it's something else.
pub proof fn ground_tells_the_truth(cave: Cave, ground: Ground) {
  claim every way in cave.channels {
    (way.kind == ground)
      == if ground == :passage {
        every cell in way.cells { cell.ground == :passage }
      } else {
        any cell in way.cells { cell.ground == ground }
      }
  }
}

// Water passes cell by cell, and never jumps.
pub proof fn water_takes_single_steps(cave: Cave, way: Channel, seep: Seep) {
  require cave.channels.has(way) and way.seeps.has(seep)

  spec from = way.cells[seep.from].spot
  spec to = way.cells[seep.to].spot
  claim max((to.x - from.x).abs(), (to.y - from.y).abs()) == 1
}
