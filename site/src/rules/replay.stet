// The whole flow of a cave, shown once its round has been scored. Every sinkhole has a dye of its
// own, and gets a fresh bottle in turn for as long as the player watches.
import ./cave { Cave }
import ./plume { ticks_per_second }
import ./round { Kit, Round }
import ./tracing { Dye }

const ticks_between_sinkholes = 2 * ticks_per_second
const ticks_per_lap = 18 * ticks_per_second
const turns_per_lap = ticks_per_lap / ticks_between_sinkholes

// Gravel holds a plume back by about this many sinkholes' turns.
const gravel_turns = 5

// This keeps the page quick, however eagerly the player pours.
const most_traces = 60

pub type Replay { pub readonly flow: Round, dyes: List<Dye>, ticks: Int = 0 }
  // Its streams run free, whichever ones the player dammed.
  claim @flow.dams.is_empty()

// A sinkhole that the player has tried keeps the dye that they first used there.
pub fn Replay.new(played: Round) -> Replay {
  // It shows the very cave that the round was played in.
  claim identical(result.flow.cave, played.cave)

  firsts = List.filled_by(
    played.cave.sinkholes.size,
    k => played.traces.first_where(it => it.sinkhole == k)?.dye,
  )
  var spares = Dye.all.filter(dye => not firsts.has(dye)), dyes = List<Dye>()
  for first in firsts { dyes.push(first else spares.remove(0)) }
  Replay { flow: Round(played.cave, Kit { bottles: [] }), dyes }
}

pub fn Replay.has_reached_first_pour(self) -> Bool { @ticks >= ticks_between_sinkholes }

pub fn Replay.tick(edit self) {
  claim identical(@flow.cave, old @flow.cave)

  @flow.tick()
  turn = @ticks % ticks_per_lap / ticks_between_sinkholes
  @ticks += 1
  if @ticks % ticks_between_sinkholes != 0 { return }
  if turn < @dyes.size { @pour(turn) }
  for (extra_turn, sinkhole) in extra_bottles(@flow.cave) {
    if extra_turn == turn { @pour(sinkhole) }
  }
}

// A pool always has dye to give, but other plumes could miss each other in a shared stretch. So one
// of the two sinkholes gets an extra bottle, in the turn when it will meet the other's.
fn extra_bottles(cave: Cave) -> List<(Int, Size)> {
  cave.junctions.filter_map(meeting => {
    (one, other) = (cave.channels[meeting.first], cave.channels[meeting.second])
    match (one.kind, other.kind) {
      (:pool, _) | (_, :pool) => none
      (:gravel, :passage) =>
        ((one.link.sinkhole + gravel_turns) % turns_per_lap, other.link.sinkhole)
      (:passage, :gravel) =>
        ((other.link.sinkhole + gravel_turns) % turns_per_lap, one.link.sinkhole)
      else => (one.link.sinkhole, other.link.sinkhole)
    }
  })
}

pub fn Replay.pour(edit self, sinkhole: Size) {
  claim identical(@flow.cave, old @flow.cave)
  claim every poured in old @flow.traces { poured.underground() == 0 or @flow.traces.has(poured) }

  @flow.forget_finished()
  if @flow.traces.size < most_traces { @flow.pour_free(@dyes[sinkhole], sinkhole) }
}
