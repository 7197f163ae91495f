// One visit to the meadows: the round in hand, its sketch, and the points so far. The page keeps
// these in one value, so that its claims bind every handler.
import ./channel { Link }
import ./geology
import ./grid { Spot }
import ./levels { Level }
import ./replay { Replay }
import ./round { Kit, Move, Round }
import ./scoring { PinVerdict, Verdict, judge, judge_pins }
import ./sketch { Mark, Sketch }
import ./tracing { Dye }

pub type Expedition {
  seed: Int,
  pub readonly level: Level,
  pub readonly round: Round,
  pub readonly sketch: Sketch = Sketch(),
  // There's a replay once the ground has turned transparent, which ends the round.
  pub readonly replay: Replay? = none,
  pub readonly verdicts: List<Verdict> = [],
  pub readonly pin_verdicts: List<PinVerdict> = [],
  pub readonly earlier_points: Int = 0,
}
  // The replay shows the cave that was played in, and nothing is judged before it.
  claim match @replay {
    some(showing) => identical(showing.flow.cave, @round.cave)
    none => @verdicts.is_empty() and @pin_verdicts.is_empty()
  }
  // Nothing but opening a meadow replaces the round, or takes back any of it.
  claim every method except [next_meadow, choose_meadow] {
    identical(@round.cave, old @round.cave)
      and @round.continues(old @round)
      and (@level, @seed, @earlier_points) == old (@level, @seed, @earlier_points)
  }
  claim every method except [reveal_ground, next_meadow, choose_meadow] {
    @is_revealed() == old @is_revealed()
  }
  // Points that have been earned are never lost.
  claim every method {
    @earlier_points + @score() >= old (@earlier_points + @score())
  }
  // The player has the meadow's whole kit, less what they've used.
  claim @round.kit.bottles.size + @round.traces.size == @level.bottles
  claim @round.kit.dams + @round.dams.size == @level.dams
  claim @round.kit.borings + @round.holes.size == @level.borings
  // Only a move uses the kit, and only drawing, pinning or erasing changes the sketch.
  claim every method except [play, next_meadow, choose_meadow] { @round.kit == old @round.kit }
  claim every method except [add_mark, erase_mark, add_pin, erase_pin, next_meadow, choose_meadow] {
    identical(@sketch, old @sketch)
  }
  // Once the player has seen the answer, their moves, logs, sketch, pins and score are final.
  claim every method except [next_meadow, choose_meadow] {
    if old @is_revealed() {
      @is_revealed()
        and identical(
          (@round, @sketch, @verdicts, @pin_verdicts),
          old (@round, @sketch, @verdicts, @pin_verdicts),
        )
    }
  }

pub fn Expedition.new(level: Level, seed: Int) -> Expedition {
  Expedition { seed, level, round: begin(level, seed) }
}

fn begin(level: Level, seed: Int) -> Round {
  kit = Kit { bottles: Dye.all[..level.bottles], dams: level.dams, borings: level.borings }
  Round(geology.invent(level, seed), kit)
}

pub fn Expedition.is_revealed(self) -> Bool { @replay is not none }

// Whether the player has used any of this round's kit, or has a mark or a pin.
pub fn Expedition.has_begun(self) -> Bool {
  @round.traces.size + @round.dams.size + @round.holes.size > 0
    or @sketch.marks.size + @sketch.pins.size > 0
}

pub fn Expedition.score(self) -> Int { scoring.score(@verdicts, @pin_verdicts) }

// Fails with a Refusal if the round is still on, and the move can't be made.
pub fn Expedition.play(edit self, move: Move) {
  claim succeeds == old (@is_revealed() or @round.allows(move))
  claim if succeeds and not @is_revealed() { @round.is_after(old @round, move) }
  claim if fails { identical(self, old self) }

  if not @is_revealed() { @round.play(move) }
}

pub fn Expedition.add_mark(edit self, mark: Mark) {
  claim @is_revealed() or @sketch.marks.get(mark.link) == mark
  claim @sketch.differs_only_at(mark.link, old @sketch)

  if not @is_revealed() { @sketch.add(mark) }
}

pub fn Expedition.erase_mark(edit self, link: Link) {
  claim @is_revealed() or not @sketch.marks.has(link)
  claim @sketch.differs_only_at(link, old @sketch)

  if not @is_revealed() { @sketch.erase(link) }
}

// Any spring can be pinned, so that a refusal gives nothing away.
pub fn Expedition.add_pin(edit self, spring: Size, spot: Spot) {
  claim @is_revealed() or @sketch.pins.get(spring) == spot
  claim @sketch.differs_only_in_pin(spring, old @sketch)

  if not @is_revealed() { @sketch.add_pin(spring, spot) }
}

pub fn Expedition.erase_pin(edit self, spring: Size) {
  claim @is_revealed() or not @sketch.pins.has(spring)
  claim @sketch.differs_only_in_pin(spring, old @sketch)

  if not @is_revealed() { @sketch.erase_pin(spring) }
}

pub fn Expedition.tick(edit self) {
  claim @is_revealed() or every k, was in old @round.traces { @round.traces[k].age == was.age + 1 }

  if edit @replay is some(showing) { showing.tick() } else { @round.tick() }
}

pub fn Expedition.reveal_ground(edit self) {
  claim @is_revealed() and identical((@round, @sketch), old (@round, @sketch))
  claim if not old @is_revealed() { @verdicts == judge(@round.cave, @sketch) }
  claim if not old @is_revealed() { @pin_verdicts == judge_pins(@round.cave, @sketch.pins) }

  if @is_revealed() { return }
  (@replay, @verdicts) = (Replay(@round), judge(@round.cave, @sketch))
  @pin_verdicts = judge_pins(@round.cave, @sketch.pins)
}

pub fn Expedition.pour_in_replay(edit self, sinkhole: Size) {
  if edit @replay is some(showing) { showing.pour(sinkhole) }
}

pub fn Expedition.next_meadow(edit self) {
  // Going on never cuts a round short.
  claim if not old @is_revealed() { identical(self, old self) }
  claim if old @is_revealed() {
    @earlier_points == old (@earlier_points + scoring.score(@verdicts, @pin_verdicts))
      and @level == old @level.next()
      and @seed == old @seed +% 1
      and not @is_revealed()
      and @sketch.marks.is_empty()
      and @sketch.pins.is_empty()
      and @round.traces.is_empty()
  }

  if @is_revealed() { @choose_meadow(@level.next()) }
}

// A round that's left part way isn't scored.
pub fn Expedition.choose_meadow(edit self, level: Level) {
  claim @level == level and @earlier_points + @score() == old (@earlier_points + @score())

  // It begins with just its own kit, and nothing is left over from the last round.
  claim @round.kit.bottles == Dye.all[..level.bottles]
  claim (@round.kit.dams, @round.kit.borings) == (level.dams, level.borings)
  claim @round.traces.is_empty() and @round.dams.is_empty() and @round.holes.is_empty()
  claim @sketch.marks.is_empty() and @sketch.pins.is_empty()
  claim not @is_revealed() and @score() == 0

  // The seed is kept so that a cave can be shared, but not so that one can be played over.
  spec whole_kit = old (@level.bottles + @level.dams + @level.borings)
  spec kit_left = old (@round.kit.bottles.size + @round.kit.dams + @round.kit.borings)
  spec was_probed = old @is_revealed() or kit_left < whole_kit
  spec was_blank = old (@sketch.marks.is_empty() and @sketch.pins.is_empty())
  claim @seed == if was_blank and not was_probed { old @seed } else { old @seed +% 1 }

  seed = if @has_begun() or @is_revealed() { @seed +% 1 } else { @seed }
  earlier_points = @earlier_points + @score()
  self = Expedition { seed, level, round: begin(level, seed), earlier_points }
}
