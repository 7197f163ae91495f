// The tool in the player's hand, and what it does. pointer.stet and the keyboard say when and
// where.
import shading { Vec2 }
import widgets/toasts
import ./aiming
import ./double_clicks
import ./game
import ./picture/land
import ./picture/layout { center_of }
import ./rules/channel { Ground }
import ./rules/grid { Spot }
import ./rules/hole { hole_radius }
import ./rules/round { Move }
import ./rules/sketch { Mark }
import ./rules/tracing { Dye }
import ./stroke { Stroke }

pub type Tool = bottle(Dye) | dam | drill | pencil(Ground) | junction

// What came of using the tool in hand.
type Outcome = refused | spent_item | began_or_steered_line | ended_line | chose_spring | pinned

pub var held = Tool.bottle(:green)
pub var unfinished: Stroke? = none
pub live is_drawing = @held is :pencil(_) and not game.is_revealed

// The spring that the next pin is for.
pub var chosen_spring: Size? = none

// Where the pointer or the keyboard's cursor last was.
var aim: Vec2? = none

pub fn pick_up(tool: Tool) {
  @held = tool
  double_clicks.forget_tool_use()
  if tool is not :pencil(_) { @unfinished = none }
  if tool != :junction { @chosen_spring = none }
}

pub fn drop_unfinished() { (@unfinished, @chosen_spring) = (none, none) }

pub fn is_available(tool: Tool) -> Bool {
  if game.is_revealed { return false }
  match tool {
    :bottle(dye) => game.round.kit.bottles.has(dye)
    :dam => game.round.kit.dams > 0
    :drill => game.round.kit.borings > 0
    :pencil(_) => true
    :junction => game.level.has_junctions
  }
}

// The places where the tool in hand could be used next.
pub fn targets() -> List<Vec2> {
  if game.is_revealed { return [] }
  cave = game.round.cave
  aimed: List<Vec2> = if @aim is some(at) { [at] } else { [] }
  match @held {
    :bottle(_) | :dam => cave.sinkholes.map(center_of)
    :drill => aimed
    :pencil(_) => if @unfinished is some(line) { line.goals(cave).map(center_of) } else { [] }
    :junction => match @chosen_spring {
      some(spring) => [center_of(cave.springs[spring])] + aimed
      none => cave.springs.map(center_of)
    }
  }
}

// `hit` is the sinkhole or spring whose ring or label is at that place.
pub fn use(at: Vec2, hit: Spot?) {
  if game.is_revealed {
    if aiming.nearest(game.round.cave.sinkholes, aiming.snap(at, hit)) is some(sinkhole) {
      game.pour_in_replay(sinkhole)
    }

    return
  }

  // A spring's ring or label always chooses it, however soon after the last click.
  if @held == :junction
      and hit is some(spot)
      and game.round.cave.springs.find(spot) is some(spring) {
    @chosen_spring = spring
    double_clicks.forget_tool_use()
    return
  }

  // A line that's under way takes every click, however quick.
  if @unfinished is none and double_clicks.repeats_tool_use(at) { return }
  outcome = use_held(at, hit)
  if outcome == :spent_item and not is_available(@held) { pick_up_next() }

  // After any of these, a second click there would do something else.
  if outcome is :spent_item | :ended_line | :chose_spring | :pinned {
    double_clicks.note_tool_use(at)
  }
}

fn use_held(at: Vec2, hit: Spot?) -> Outcome {
  match @held {
    :bottle(dye) => pour(dye, aiming.snap(at, hit))
    :dam => build_dam(aiming.snap(at, hit))
    :drill => bore(at)
    :pencil(kind) => put_pencil_down(kind, at, hit)
    :junction => if @chosen_spring is some(spring) { pin(spring, at) } else { choose_spring(at) }
  }
}

pub fn aim_at(at: Vec2?) { @aim = at }

pub fn drag_to(at: Vec2) {
  @aim = at
  if edit @unfinished is some(line) { line.extend(at) }
}

// A line that's let go part way stays, so that it can be finished by clicks.
pub fn end_drag(at: Vec2, hit: Spot?) {
  :pencil(kind) = @held else return
  end = aiming.snap(at, hit)
  if @unfinished?.finish(end, kind, game.round.cave) is some(mark) { end_line(mark) }
}

pub fn pick_up_next() {
  pick_up(
    if game.round.kit.bottles.first() is some(dye) { :bottle(dye) } else { :pencil(:passage) }
  )
}

fn refuse(reason: Str) -> Outcome {
  toasts.show(reason)
  :refused
}

fn spend_on(move: Move) -> Outcome {
  if game.play(move) { :spent_item } else { :refused }
}

fn pour(dye: Dye, at: Vec2) -> Outcome {
  sinkhole = aiming.nearest(game.round.cave.sinkholes, at)
    else return refuse("Pour the dye into one of the lettered sinkholes.")

  spend_on(:pour(dye, sinkhole))
}

fn build_dam(at: Vec2) -> Outcome {
  sinkhole = aiming.nearest_stream(game.round.cave.sinkholes, at)
    else return refuse("Build the dam on a stream that runs into a sinkhole.")

  spend_on(:dam(sinkhole))
}

fn bore(at: Vec2) -> Outcome {
  spot = aiming.spot_under(at) else return refuse("That's outside the meadow.")
  if land.distance_to_water(at, land.mouths_of(game.round)) < hole_radius {
    return refuse("A hole so near the water would flood.")
  }

  spend_on(:bore(spot))
}

fn choose_spring(at: Vec2) -> Outcome {
  @chosen_spring = aiming.nearest(game.round.cave.springs, at)
    else return refuse("Click a spring first, and then where its channels meet.")

  :chose_spring
}

fn pin(spring: Size, at: Vec2) -> Outcome {
  spot = aiming.spot_under(at) else return refuse("That's outside the meadow.")
  game.add_pin(spring, spot)
  drop_unfinished()
  :pinned
}

fn put_pencil_down(kind: Ground, at: Vec2, hit: Spot?) -> Outcome {
  if edit @unfinished is some(line) {
    end_line(line.click(at, hit, kind, game.round.cave) else return :began_or_steered_line)
    return :ended_line
  }

  @unfinished = Stroke.begin(aiming.snap(at, hit), game.round.cave)
    else return refuse("Begin the line at a sinkhole or a spring.")

  drag_to(at)
  :began_or_steered_line
}

fn end_line(mark: Mark) {
  game.add_mark(mark)
  drop_unfinished()
}
