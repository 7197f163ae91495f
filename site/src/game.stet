// The state of the game, and everything that the player can do to it.
import router
import widgets/toasts
import ./rules/channel { Link }
import ./rules/expedition as expeditions { Expedition }
import ./rules/grid { Spot }
import ./rules/levels { Level }
import ./rules/plume { ticks_per_second }
import ./rules/round as rounds { Move }
import ./rules/sketch as sketches { Mark }

// An address such as /?seed=7&meadow=owl opens the same cave every time.
var expedition = Expedition(
  Level.from_name(router.query("meadow") else "") else Level.cowslip,
  router.query("seed")?.to_int() else Random.below(1_000_000),
)

pub live level = @expedition.level
pub live round = @expedition.round
pub live sketch = @expedition.sketch
pub live replay = @expedition.replay
pub live has_begun = @expedition.has_begun()
pub live is_revealed = @expedition.is_revealed()
pub live verdicts = @expedition.verdicts
pub live pin_verdicts = @expedition.pin_verdicts
pub live score = @expedition.score()
pub live total_points = @expedition.earlier_points + @score

// The water that's on show. The picture and the gauges go by this, and the notebook by `round`.
pub live shown = if @replay is some(replay) { replay.flow } else { @round }

pub var is_hurrying = false

// The part of a tick that's left over from the last frame.
var unspent_ticks = 0.0

live has_work_to_lose = @total_points > 0 or @has_begun

// Nothing is saved, so leaving the page ends the game.
task warn_of_loss {
  run while @has_work_to_lose

  await router.ask_before_leaving("Leave the meadow? Your sketch and your points will be lost.")
}

// Returns false if the move is refused, and tells the player why.
pub fn play(move: Move) -> Bool {
  @expedition.play(move) catch refusal {
    toasts.show(refusal.reason)
    return false
  }

  true
}

pub fn add_mark(mark: Mark) { @expedition.add_mark(mark) }
pub fn erase_mark(link: Link) { @expedition.erase_mark(link) }
pub fn add_pin(spring: Size, spot: Spot) { @expedition.add_pin(spring, spot) }
pub fn erase_pin(spring: Size) { @expedition.erase_pin(spring) }
pub fn pour_in_replay(sinkhole: Size) { @expedition.pour_in_replay(sinkhole) }

// These are for transitions.stet, which also clears what the rest of the page keeps of a round.
pub fn reveal_ground() { @expedition.reveal_ground() }
pub fn next_meadow() { @expedition.next_meadow() }
pub fn choose_meadow(chosen: Level) { @expedition.choose_meadow(chosen) }

pub fn toggle_hurry() { @is_hurrying = not @is_hurrying }
pub fn stop_hurrying() { @is_hurrying = false }

pub fn pass_time(seconds: F64) {
  @unspent_ticks += seconds * F64(ticks_per_second) * (if @is_hurrying { 4.0 } else { 1.0 })
  while @unspent_ticks >= 1.0 {
    @unspent_ticks -= 1.0
    @expedition.tick()
  }
}
