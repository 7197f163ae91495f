// One bottle of dye, from the moment that it's poured into a sinkhole.
import ./cave { Cave }
import ./channel { Link, bottle, total_dose }
import ./plume { Plume, detection_limit }

pub table Dye | label: Str {
  green       | "Green"
  pink        | "Pink"
  blue        | "Blue"
  amber       | "Amber"
  violet      | "Violet"
  red         | "Red"
}

pub type Trace {
  pub readonly dye: Dye,
  pub readonly sinkhole: Size,
  // The ticks since it was poured.
  pub readonly age: Int = 0,
  // There's one for each of the cave's channels. Those that other sinkholes feed are empty.
  pub readonly plumes: List<Plume>,
}
  claim @plumes.sum(part => part.dose) == bottle

pub fn Trace.new(cave: Cave, dye: Dye, sinkhole: Size) -> Trace {
  require sinkhole < cave.sinkholes.size
  claim result.follows(cave) and result.is_fresh(dye, sinkhole)

  prove total_dose(cave.channels, sinkhole) == bottle
  var plumes = List<Plume>()
  for way in cave.channels { plumes.push(Plume(way, way.dose_from(sinkhole))) }

  Trace { dye, sinkhole, plumes }
}

// It's this dye, just poured into this sinkhole.
pub spec fn Trace.is_fresh(self, dye: Dye, sinkhole: Size) -> Bool {
  (@dye, @sinkhole, @age) == (dye, sinkhole, 0)
    and every part in @plumes { part.arrivals.is_empty() }
}

// All of its dye is bound for springs that its sinkhole really feeds.
pub spec fn Trace.follows(self, cave: Cave) -> Bool {
  every part in @plumes { is_on_course(part, @sinkhole, cave) }
}

spec fn is_on_course(part: Plume, sinkhole: Size, cave: Cave) -> Bool {
  part.dose == 0 or cave.joins(Link { sinkhole, spring: part.spring })
}

pub fn Trace.tick(edit self, cave: Cave, is_dammed: Bool) {
  claim if old @follows(cave) { @follows(cave) }

  @age += 1
  for k in 0..@plumes.size { @plumes[k].tick(cave.channels[k], is_dammed) }
}

pub fn Trace.underground(self) -> Int { @plumes.sum(part => part.held.sum()) }

pub fn Trace.emerged(self) -> Int {
  // Every unit of the bottle is underground or has come out.
  claim result + @underground() == bottle

  proof parts_add_up(@plumes)
  @plumes.sum(part => part.arrivals.sum())
}

proof fn parts_add_up(plumes: [Plume]) {
  claim plumes.sum(part => part.arrivals.sum()) + plumes.sum(part => part.held.sum())
    == plumes.sum(part => part.dose)

  if plumes.size > 0 { parts_add_up(plumes[1..]) }
}

pub fn Trace.emerged_at(self, spring: Size) -> Int {
  @plumes.sum(part => if part.spring == spring { part.arrivals.sum() } else { 0 })
}

// The units that came out of a spring in each tick so far.
pub fn Trace.readings(self, spring: Size) -> [Int] {
  for part in @plumes {
    if part.spring == spring and part.dose > 0 { return part.arrivals }
  }

  []
}

// How many ticks the dye took to show at a spring, if it has.
pub fn Trace.first_seen(self, spring: Size) -> Int? {
  @readings(spring).find_where(units => units >= detection_limit)
}
