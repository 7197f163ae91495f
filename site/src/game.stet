// The state of the game, and everything that the player can do to it.
import router
import widgets/toasts
import ./rules/channel { Link }
import ./rules/geology
import ./rules/levels { Level }
import ./rules/plume { ticks_per_second }
import ./rules/replay as replays { Replay }
import ./rules/round as rounds { Kit, Move, Round }
import ./rules/scoring
import ./rules/sketch as sketches { Mark, Sketch }
import ./rules/tracing { Dye }

// An address such as /?seed=7&meadow=owl opens the same cave every time.
var seed = router.query("seed")?.to_int() else Random.below(1_000_000)
pub var level = Level.from_name(router.query("meadow") else "") else Level.cowslip
pub var round = begin(@level, @seed)
pub var sketch = Sketch()

// There's a replay once the ground has turned transparent, which ends the round.
pub var replay: Replay? = none
pub live is_revealed = @replay is not none

pub live verdicts: List<scoring.Verdict> = if @is_revealed {
  scoring.judge(@round.cave, @sketch)
} else {
  []
}

pub live score = scoring.score(@verdicts)

var earlier_points = 0
pub live total_points = @earlier_points + @score

pub var is_hurrying = false

// The part of a tick that's left over from the last frame.
var unspent_ticks = 0.0

fn begin(meadow: Level, cave_seed: Int) -> Round {
  kit = Kit { bottles: Dye.all[..meadow.bottles], dams: meadow.dams, borings: meadow.borings }
  Round(geology.invent(meadow, cave_seed), kit)
}

pub fn play(move: Move) {
  @round.play(move) catch refusal { toasts.show(refusal.reason) }
}

pub fn add_mark(mark: Mark) { @sketch.add(mark) }
pub fn erase_mark(link: Link) { @sketch.erase(link) }

pub fn reveal_ground() { (@replay, @is_hurrying) = (Replay(@round), false) }

pub fn pour_in_replay(sinkhole: Size) {
  if edit @replay is some(showing) { showing.pour(sinkhole) }
}

pub fn next_meadow() {
  @earlier_points += @score
  @level = @level.next()
  @seed = @seed +% 1
  (@round, @sketch, @replay, @is_hurrying) = (begin(@level, @seed), Sketch(), none, false)
}

pub fn toggle_hurry() { @is_hurrying = not @is_hurrying }

pub fn pass_time(seconds: F64) {
  @unspent_ticks += seconds * F64(ticks_per_second) * (if @is_hurrying { 4.0 } else { 1.0 })
  while @unspent_ticks >= 1.0 {
    @unspent_ticks -= 1.0
    if edit @replay is some(showing) { showing.tick() } else { @round.tick() }
  }
}
