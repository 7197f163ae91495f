// One bottle of dye, from the moment that it's poured into a sinkhole.
import ./cave { Cave }
import ./channel { Channel, Link, bottle, total_dose }
import ./plume { Plume, detection_limit, longest_wait }

part proofs/tracing

pub table Dye | label: Str {
  green       | "Green"
  pink        | "Pink"
  blue        | "Blue"
  amber       | "Amber"
  violet      | "Violet"
  red         | "Red"
}

pub type Trace {
  pub readonly dye: Dye,
  pub readonly sinkhole: Size,
  // The ticks since it was poured.
  pub readonly age: Int = 0,
  // There's one for each of the cave's channels. Those that other sinkholes feed are empty.
  pub readonly plumes: List<Plume>,
}
  claim @plumes.sum(part => part.dose) == bottle
  // A plume has a reading for every tick, until it has drained.
  claim every part in @plumes {
    part.arrivals.size == @age or (part.arrivals.size < @age and part.held.sum() == 0)
  }

pub fn Trace.new(cave: Cave, dye: Dye, sinkhole: Size) -> Trace {
  require sinkhole < cave.sinkholes.size
  claim result.follows(cave) and result.is_fresh(dye, sinkhole)
  claim result.is_on_time(cave, [])

  prove total_dose(cave.channels, sinkhole) == bottle
  var plumes = List<Plume>()
  for way in cave.channels { plumes.push(Plume(way, way.dose_from(sinkhole))) }

  Trace { dye, sinkhole, plumes }
}

// It's this dye, just poured into this sinkhole.
pub spec fn Trace.is_fresh(self, dye: Dye, sinkhole: Size) -> Bool {
  (@dye, @sinkhole, @age) == (dye, sinkhole, 0)
    and every part in @plumes { part.arrivals.is_empty() }
}

// Plume k has the spring, the dose and the cells of channel k.
pub spec fn Trace.follows(self, cave: Cave) -> Bool {
  @sinkhole < cave.sinkholes.size
    and @plumes.size == cave.channels.size
    and every k, way in cave.channels { runs_in(@plumes[k], way, @sinkhole) }
}

spec fn runs_in(part: Plume, way: Channel, sinkhole: Size) -> Bool {
  part.spring == way.link.spring
    and part.dose == (if way.link.sinkhole == sinkhole { way.dose } else { 0 })
    and part.held.size == way.cells.size
}

// Its dye has shown at the end of each channel that its sinkhole feeds, or will do so in time.
pub spec fn Trace.is_on_time(self, cave: Cave, dams: [Size]) -> Bool {
  @plumes.size == cave.channels.size and every k, way in cave.channels {
    way.link.sinkhole != @sinkhole or @plumes[k].is_on_time(way, cave.is_slowed(way.link, dams))
  }
}

// It's the same bottle, and its record of what has come out has only been added to.
pub spec fn Trace.continues(self, before: Trace) -> Bool {
  (@dye, @sinkhole, @plumes.size) == (before.dye, before.sinkhole, before.plumes.size)
    and every k, was in before.plumes {
      (@plumes[k].spring, @plumes[k].dose) == (was.spring, was.dose)
        and @plumes[k].arrivals.starts_with(was.arrivals)
    }
}

// `dams` lists the dammed sinkholes.
pub fn Trace.tick(edit self, cave: Cave, dams: [Size]) {
  claim @continues(old self) and @age == old @age + 1
  claim if old @follows(cave) { @follows(cave) }
  claim if old @is_on_time(cave, dams) { @is_on_time(cave, dams) }

  @age += 1
  for k in 0..@plumes.size {
    way = cave.channels[k]
    @plumes[k].tick(way, cave.is_slowed(way.link, dams))
  }
}

// Its age when a dam first held back any of it, if one has.
pub fn Trace.slowed_from(self) -> Int? { @plumes.filter_map(part => part.slowed_from).min() }

// The same, for just the plume that runs to this spring.
pub fn Trace.slowed_toward(self, spring: Size) -> Int? {
  @plumes.first_where(part => part.spring == spring and part.dose > 0)?.slowed_from
}

pub fn Trace.underground(self) -> Int { @plumes.sum(part => part.held.sum()) }

// What has come out of a spring. A claim can add this up, since it can't overflow.
pub spec fn total_at(plumes: [Plume], spring: Int) -> Int {
  plumes.sum(part => if part.spring == spring { part.arrivals.sum() } else { 0 })
}

pub fn Trace.emerged_at(self, spring: Size) -> Int {
  claim result == total_at(@plumes, spring) and result >= 0

  @plumes.sum(part => if part.spring == spring { part.arrivals.sum() } else { 0 })
}

// The units that came out of a spring in each tick so far.
pub fn Trace.readings(self, spring: Size) -> [Int] {
  for part in @plumes {
    if part.spring == spring and part.dose > 0 { return part.arrivals }
  }

  []
}

// How many ticks the dye took to show at a spring, if it has.
pub fn Trace.first_seen(self, spring: Size) -> Int? {
  // It's the tick of the first reading of 80 units or more.
  spec record = @readings(spring)
  claim if result is some(tick) { 0 <= tick < record.size and record[tick] >= 80 }
  claim every tick, units in record { units < 80 or (result is some(first) and first <= tick) }

  @readings(spring).find_where(units => units >= detection_limit)
}

// Every unit of the bottle is underground or has come out of one of the cave's springs.
pub proof fn every_unit_is_shown(poured: Trace, cave: Cave) {
  require poured.follows(cave)

  spec emerged = range_list(0, cave.springs.size).sum(spring => total_at(poured.plumes, spring))
  claim emerged + poured.underground() == bottle

  springs_add_up(poured.plumes, cave.springs.size)
  parts_add_up(poured.plumes, cave.springs.size)
}

// A spring's readings add up to just the dye that has come out of it.
pub proof fn readings_add_up(poured: Trace, cave: Cave, spring: Size) {
  require poured.follows(cave)
  claim poured.readings(spring).sum() == total_at(poured.plumes, spring)

  if poured.plumes.find_where(part => part.spring == spring and part.dose > 0) is some(k) {
    readings_come_from(poured, cave, k)
  }
}

// Dye that has come out stays out: no reading is changed, and no spring's total falls.
pub proof fn dye_stays_out(before: Trace, after: Trace, spring: Size) {
  require after.continues(before)
  claim after.readings(spring).starts_with(before.readings(spring))
  claim total_at(after.plumes, spring) >= total_at(before.plumes, spring)

  totals_grow(before.plumes, after.plumes, spring)
}

// A bottle that's on time is seen in time, at just the springs that its sinkhole feeds.
pub proof fn shows_on_time(poured: Trace, cave: Cave, dams: [Size], spring: Size) {
  require poured.follows(cave) and poured.is_on_time(cave, dams)

  spec link = Link { sinkhole: poured.sinkhole, spring }
  spec wait = if cave.is_slowed(link, dams) { 2 * longest_wait } else { longest_wait }
  claim match poured.first_seen(spring) {
    some(delay) => cave.joins(link) and delay < wait
    none => not cave.joins(link) or poured.age < wait
  }

  if cave.channels.find_where(way => way.link == link) is some(k) {
    prove poured.plumes[k].is_on_time(cave.channels[k], cave.is_slowed(link, dams))
    prove poured.plumes[k].dose > 0

    // So the plume that's on time is the one that the notebook reads.
    readings_come_from(poured, cave, k)
  }
}
