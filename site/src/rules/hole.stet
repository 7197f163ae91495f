// A test hole, and its log. Which channels it has found is private, so the page can't let on.
import ./cave { Cave }
import ./channel { Cell, Ground }
import ./grid { Spot }
import ./junction { Junction }
import ./plume { detection_limit }
import ./stretch as stretches { Stretch }
import ./tracing { Dye, Trace }

part proofs/hole

// How many cells a test hole shows on each side of its center.
pub const hole_radius = 3

// A stretch that's under the hole, and the dyes that have been seen in it there.
data Find { stretch: Stretch, dyes: Set<Dye> = Set() }

pub type Hole { pub readonly center: Spot, finds: List<Find> }

// What the log says of one stretch. `flow` is what it would carry with no dams.
pub data Line { ground: Ground, flow: Size, flow_now: Size, dyes: List<Dye> }

// It knows nothing of dye that has already gone by.
pub fn Hole.new(center: Spot, cave: Cave, traces: [Trace]) -> Hole {
  claim result.is_fresh(center, cave, traces)

  under = stretches.all_in(cave).filter(it => it.cells(cave).any(cell => is_shown(cell, center)))
  var hole = Hole { center, finds: under.map(stretch => Find { stretch }) }
  hole.watch(cave, traces)
  hole
}

fn is_shown(cell: Cell, center: Spot) -> Bool {
  claim result == ((cell.spot.x - center.x).pow(2) + (cell.spot.y - center.y).pow(2) <= 9)

  center.is_within(hole_radius, cell.spot)
}

// What the hole's cells of a stretch hold of a bottle, all together.
fn units_under(center: Spot, stretch: Stretch, cave: Cave, poured: Trace) -> Int {
  claim result == held_under(center, stretch, stretch.cells(cave), poured)

  var units = 0
  for k, cell in stretch.cells(cave) {
    if is_shown(cell, center) { units += stretch.units_in(k, poured) }
  }

  units
}

spec fn held_under(center: Spot, stretch: Stretch, cells: [Cell], poured: Trace) -> Int {
  cell = cells.last() else return 0
  held_under(center, stretch, cells[..cells.size - 1], poured)
    + if is_shown(cell, center) { stretch.held_in(cells.size - 1, poured) } else { 0 }
}

// Notes the dyes that are under it now.
pub fn Hole.watch(edit self, cave: Cave, traces: [Trace]) {
  claim @has_watched(old self, cave, traces)

  for edit find in @finds {
    for poured in traces {
      if units_under(@center, find.stretch, cave, poured) >= detection_limit {
        find.dyes.add(poured.dye)
      }
    }
  }
}

pub fn Hole.log(self, cave: Cave, dams: [Size]) -> List<Line> {
  claim is_permutation(result, @finds.map(find => find.line(@center, cave, dams)))
  claim every k in 1..result.size {
    (above, below) = (result[k - 1], result[k])
    above.flow > below.flow or (above.flow == below.flow and Int(above.ground) <= Int(below.ground))
  }

  // Ties go by the rest of what the lines say. The cave's own order would tell of the sinkholes.
  @finds
    .map(find => find.line(@center, cave, dams))
    .sorted_by(
      line => (-line.flow, Int(line.ground), -line.flow_now, line.dyes.map(dye => Int(dye)))
    )
}

fn Find.line(self, center: Spot, cave: Cave, dams: [Size]) -> Line {
  spec cells = @stretch.cells(cave)
  claim if result.ground == :passage {
    every cell in cells { not is_shown(cell, center) or cell.ground == :passage }
  } else {
    any cell in cells { is_shown(cell, center) and cell.ground == result.ground }
  }

  claim result.flow == @stretch.flow_with(cave, [])
    and result.flow_now == @stretch.flow_with(cave, dams)
  claim every dye: Dye { result.dyes.has(dye) == @dyes.has(dye) }

  wide =
    @stretch.cells(cave).first_where(cell => is_shown(cell, center) and cell.ground != :passage)
  Line {
    ground: wide?.ground else :passage,
    flow: @stretch.flow_with(cave, []),
    flow_now: @stretch.flow_with(cave, dams),
    dyes: Dye.all.filter(dye => @dyes.has(dye)),
  }
}

// It has found each stretch that has a cell within three of its center, once, and no other.
pub spec fn Hole.is_over(self, cave: Cave) -> Bool {
  @finds.map(find => find.stretch)
    == stretches.all_in(cave).filter(it => it.cells(cave).any(cell => is_shown(cell, @center)))
}

// It was bored there just now, so it has only the dyes that are under it.
pub spec fn Hole.is_fresh(self, center: Spot, cave: Cave, traces: [Trace]) -> Bool {
  @center == center and @is_over(cave) and every find in @finds {
    every dye: Dye {
      find.dyes.has(dye) == is_passing(dye, center, find.stretch, cave, traces)
    }
  }
}

// It has the dyes that it had before and those that are under it now, and no others.
pub spec fn Hole.has_watched(self, before: Hole, cave: Cave, traces: [Trace]) -> Bool {
  @continues(before) and every k, was in before.finds {
    every dye: Dye {
      @finds[k].dyes.has(dye)
        == (was.dyes.has(dye) or is_passing(dye, @center, was.stretch, cave, traces))
    }
  }
}

// It's the same hole, and its log has only been added to.
pub spec fn Hole.continues(self, before: Hole) -> Bool {
  (@center, @finds.size) == (before.center, before.finds.size) and every k, was in before.finds {
    @finds[k].stretch == was.stretch and every dye in was.dyes { @finds[k].dyes.has(dye) }
  }
}

spec fn is_passing(dye: Dye, center: Spot, stretch: Stretch, cave: Cave, traces: [Trace]) -> Bool {
  any poured in traces {
    poured.dye == dye and units_under(center, stretch, cave, poured) >= 80
  }
}

// A hole right over a junction finds both its arms, and its shared stretch.
pub proof fn every_junction_can_be_found(cave: Cave, meeting: Junction, hole: Hole) {
  require cave.junctions.has(meeting) and hole.center == meeting.spot and hole.is_over(cave)
  require stretches.all_in(cave) returns _
  claim any find in hole.finds { find.stretch == stretches.own(cave, meeting.first) }
  claim any find in hole.finds { find.stretch == stretches.own(cave, meeting.second) }
  claim any find in hole.finds { find.stretch == stretches.shared(meeting) }

  // Each arm's last cell touches the junction, which is the shared stretch's first.
  stretches.parts_meet(cave, meeting)
  (one, other) = (stretches.own(cave, meeting.first), stretches.own(cave, meeting.second))
  is_found(cave, hole, one, one.length - 1)
  is_found(cave, hole, other, other.length - 1)
  is_found(cave, hole, stretches.shared(meeting), 0)
}

// The log never misleads: a bottle never shows in a stretch that its sinkhole doesn't feed.
pub proof fn only_fed_stretches_show_dye(
  cave: Cave,
  center: Spot,
  stretch: Stretch,
  poured: Trace,
) {
  require poured.follows(cave) and stretch.cells(cave) returns _
  require every k, way in cave.channels {
    way.link.sinkhole != poured.sinkhole or (k != stretch.channel and k != stretch.partner)
  }

  claim units_under(center, stretch, cave, poured) == 0

  // A channel that another sinkhole feeds has none of it anywhere.
  prove every k, way in cave.channels {
    way.link.sinkhole == poured.sinkhole or every units in poured.plumes[k].held { units == 0 }
  }
}
