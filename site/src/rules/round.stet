// One survey of one cave: what the player has left to use, and what they've done so far.
import ./cave { Cave }
import ./channel { Link }
import ./grid { Spot }
import ./hole { Hole, hole_radius }
import ./plume { ticks_per_second }
import ./tracing { Dye, Trace }

pub data Kit { bottles: List<Dye>, dams: Size = 0, borings: Size = 0 }

pub type Move = pour(dye: Dye, sinkhole: Size) | dam(sinkhole: Size) | bore(Spot)

pub table Refusal | reason: Str {
  no_sinkhole     | "There's no sinkhole there."
  empty_bottle    | "That bottle is empty."
  no_dams         | "There's no timber left for a dam."
  already_dammed  | "That stream is already dammed."
  no_borings      | "The drill is worn out."
  already_bored   | "There's a test hole there already."
}

pub type Round {
  pub readonly cave: Cave,
  pub readonly kit: Kit,
  pub readonly traces: List<Trace> = [],
  // The sinkholes whose streams are dammed.
  pub readonly dams: List<Size> = [],
  pub readonly holes: List<Hole> = [],
}
  claim every poured in @traces { poured.follows(@cave) }
  claim every poured in @traces { poured.is_on_time(@cave, @dams) }
  claim every bored in @holes { bored.is_over(@cave) }
  // The channels never change during a round.
  claim every method { identical(@cave, old @cave) }
  claim every method except [forget_finished] { @continues(old self) }

pub fn Round.new(take cave: Cave, take kit: Kit) -> Round { Round { cave, kit } }

// No bottle, reading, dam, hole or logged dye has been taken back.
pub spec fn Round.continues(self, before: Round) -> Bool {
  @dams.starts_with(before.dams)
    and @holes.size >= before.holes.size
    and (every k, was in before.holes { @holes[k].continues(was) })
    and @traces.size >= before.traces.size
    and every k, was in before.traces { @traces[k].continues(was) }
}

pub spec fn Round.allows(self, move: Move) -> Bool {
  match move {
    :pour(dye, sinkhole) => sinkhole < @cave.sinkholes.size and @kit.bottles.has(dye)
    :dam(sinkhole) => sinkhole < @cave.sinkholes.size and @kit.dams > 0 and not @dams.has(sinkhole)
    :bore(spot) => @kit.borings > 0
      and every bored in @holes { not bored.center.is_within(2, spot) }
  }
}

// The move was made at the place that it names and paid for from the kit, and nothing else changed.
pub spec fn Round.is_after(self, before: Round, move: Move) -> Bool {
  (kit, traces, dams, holes) = (before.kit, before.traces, before.dams, before.holes)
  match move {
    :pour(dye, sinkhole) => @traces.last() is some(poured)
      and poured.is_fresh(dye, sinkhole)
      and @traces == traces + [poured]
      and is_permutation(kit.bottles, @kit.bottles + [dye])
      and (@kit.dams, @kit.borings, @dams, @holes) == (kit.dams, kit.borings, dams, holes)
    :dam(sinkhole) => @dams == dams + [sinkhole]
      and @kit.dams == kit.dams - 1
      and (@kit.bottles, @kit.borings, @traces, @holes) == (kit.bottles, kit.borings, traces, holes)
    :bore(spot) => @holes.last() is some(bored)
      and bored.is_fresh(spot, @cave, traces)
      and @holes == holes + [bored]
      and @kit.borings == kit.borings - 1
      and (@kit.bottles, @kit.dams, @traces, @dams) == (kit.bottles, kit.dams, traces, dams)
  }
}

// Fails with a Refusal if the move can't be made.
pub fn Round.play(edit self, move: Move) {
  claim succeeds == old @allows(move)
  claim if fails { identical(self, old self) } else { @is_after(old self, move) }

  match move {
    :pour(dye, sinkhole) => @pour(dye, sinkhole)
    :dam(sinkhole) => @dam(sinkhole)
    :bore(spot) => @bore(spot)
  }
}

fn Round.pour(edit self, dye: Dye, sinkhole: Size) {
  if sinkhole >= @cave.sinkholes.size { fail Refusal.no_sinkhole }
  place = @kit.bottles.find(dye) else fail Refusal.empty_bottle
  @kit.bottles.remove(place)
  @traces.push(Trace(@cave, dye, sinkhole))
}

fn Round.dam(edit self, sinkhole: Size) {
  if sinkhole >= @cave.sinkholes.size { fail Refusal.no_sinkhole }
  if @dams.has(sinkhole) { fail Refusal.already_dammed }
  if @kit.dams == 0 { fail Refusal.no_dams }
  @kit.dams -= 1
  @dams.push(sinkhole)
}

fn Round.bore(edit self, spot: Spot) {
  if @holes.any(bored => bored.center.is_within(hole_radius - 1, spot)) {
    fail Refusal.already_bored
  }

  if @kit.borings == 0 { fail Refusal.no_borings }
  @kit.borings -= 1
  @holes.push(Hole(spot, @cave, @traces))
}

pub fn Round.tick(edit self) {
  // Time moves the dye, the holes log it, and nothing else changes.
  claim identical(self, Round { ..old self, traces: @traces, holes: @holes })
  claim (@traces.size, @holes.size) == old (@traces.size, @holes.size)
  claim every k, was in old @holes { @holes[k].has_watched(was, @cave, @traces) }
  claim every k, was in old @traces { @traces[k].age == was.age + 1 }

  for edit poured in @traces { poured.tick(@cave, @dams) }
  for edit bored in @holes { bored.watch(@cave, @traces) }
}

// Pours a bottle that isn't from the kit, as a replay does.
pub fn Round.pour_free(edit self, dye: Dye, sinkhole: Size) {
  @traces.push(Trace(@cave, dye, sinkhole))
}

// Drops the bottles that have all come out and are a minute old, so that a replay can go on
// forever.
pub fn Round.forget_finished(edit self) {
  // No dye is forgotten while it's underground.
  claim every poured in old @traces { poured.underground() == 0 or @traces.has(poured) }

  @traces.retain(poured => poured.underground() > 0 or poured.age < 60 * ticks_per_second)
}

// The dye never misleads: it only comes out of a spring that its sinkhole feeds.
pub proof fn dye_tells_the_truth(round: Round, spring: Size) {
  claim every poured in round.traces {
    poured.emerged_at(spring) == 0 or round.cave.joins(Link { sinkhole: poured.sinkhole, spring })
  }
}

// The notebook shows a bottle at each spring that its sinkhole feeds within 40 seconds, or 80 if a
// dam slows that channel, whenever it was built. It never shows it at any other spring.
pub proof fn every_connection_shows(round: Round, poured: Trace, spring: Size) {
  require round.traces.has(poured)

  spec link = Link { sinkhole: poured.sinkhole, spring }
  spec wait = (if round.cave.is_slowed(link, round.dams) { 80 } else { 40 }) * ticks_per_second
  spec is_connected = round.cave.joins(link)
  claim match poured.first_seen(spring) {
    some(delay) => is_connected and delay < wait
    none => not is_connected or poured.age < wait
  }

  tracing.shows_on_time(poured, round.cave, round.dams, spring)
}
