// The tool in the player's hand, and what the pointer does with it.
import shading { Vec2 }
import widgets/toasts
import ./aiming
import ./game
import ./picture/land
import ./picture/layout { center_of }
import ./rules/channel { Ground }
import ./rules/grid { Spot }
import ./rules/hole { hole_radius }
import ./rules/levels { Level }
import ./rules/sketch { Mark }
import ./rules/tracing { Dye }
import ./stroke { Stroke }

pub type Tool = bottle(Dye) | dam | drill | pencil(Ground) | junction

// Two presses are a double click if they're this near in time, and in cells.
const double_click_time = 1s
const double_click_reach: F32 = 4

data Press { at: Vec2, time: MonotonicTime }

// A press is a click until it has strayed a whole cell, and from then on it's a drag.
type Gesture = click(at: Vec2) | drag

pub var held = Tool.bottle(:green)
pub var unfinished: Stroke? = none
pub live is_drawing = @held is :pencil(_) and not game.is_revealed

// The spring that the next pin is for.
pub var chosen_spring: Size? = none
var pointer: Vec2? = none
var gesture: Gesture? = none

// The latest press that used something up, ended a line or took a step toward a pin. The same press
// again would do something else, such as pour the next bottle, so it's ignored unless the player
// has chosen a tool since, or a line is under way.
var last_use: Press? = none

pub fn pick_up(tool: Tool) {
  (@held, @last_use) = (tool, none)
  if tool is not :pencil(_) { @unfinished = none }
  if tool != :junction { @chosen_spring = none }
}

pub fn drop_unfinished() { (@unfinished, @chosen_spring) = (none, none) }

pub fn end_round() {
  drop_unfinished()
  game.reveal_ground()
}

pub fn begin_round() {
  game.next_meadow()
  pick_up_next()
}

// The last round may have been left part way, with a line or a pin under way.
pub fn begin_round_in(level: Level) {
  if not await game.choose_meadow(level) { return }
  leave()
  pick_up_next()
}

pub fn is_available(tool: Tool) -> Bool {
  if game.is_revealed { return false }
  match tool {
    :bottle(dye) => game.round.kit.bottles.has(dye)
    :dam => game.round.kit.dams > 0
    :drill => game.round.kit.borings > 0
    :pencil(_) => true
    :junction => game.level.has_junctions
  }
}

// The places where the tool in hand could be used next.
pub fn targets() -> List<Vec2> {
  if game.is_revealed { return [] }
  cave = game.round.cave
  aim: List<Vec2> = if @pointer is some(at) { [at] } else { [] }
  match @held {
    :bottle(_) | :dam => cave.sinkholes.map(center_of)
    :drill => aim
    :pencil(_) => if @unfinished is some(line) { line.goals(cave).map(center_of) } else { [] }
    :junction => match @chosen_spring {
      some(spring) => [center_of(cave.springs[spring])] + aim
      none => cave.springs.map(center_of)
    }
  }
}

// `hit` is the sinkhole or spring whose ring or label is at that place.
pub fn click(at: Vec2, hit: Spot?) {
  if game.is_revealed {
    if aiming.nearest(game.round.cave.sinkholes, aiming.snap(at, hit)) is some(sinkhole) {
      game.pour_in_replay(sinkhole)
    }

    return
  }

  // A spring's ring or label always chooses it, however soon after the last click.
  if @held == :junction
      and hit is some(spot)
      and game.round.cave.springs.find(spot) is some(spring) {
    (@chosen_spring, @last_use) = (spring, none)
    return
  }

  if is_double_click(at) { return }
  if use_tool(at, hit) {
    if not is_available(@held) { pick_up_next() }
    @last_use = Press { at, time: Clock.monotonic() }
  }
}

fn is_double_click(at: Vec2) -> Bool {
  first = @last_use else return false
  @unfinished is none
    and Clock.monotonic() - first.time < double_click_time
    and (at - first.at).length() <= double_click_reach
}

// Returns whether that used something up, ended a line or took a step toward a pin.
fn use_tool(at: Vec2, hit: Spot?) -> Bool {
  kit = copy game.round.kit
  match @held {
    :bottle(dye) => pour(dye, aiming.snap(at, hit))
    :dam => build_dam(aiming.snap(at, hit))
    :drill => bore(at)
    :pencil(kind) => return put_pencil_down(kind, at, hit)
    :junction => return if @chosen_spring is some(spring) {
      pin(spring, at)
    } else {
      choose_spring(at)
    }
  }

  game.round.kit != kit
}

pub fn press(at: Vec2, hit: Spot?) {
  @gesture = :click(at)
  click(at, hit)
}

pub fn move_to(at: Vec2) {
  if @gesture is :click(start) and (at - start).length() >= 1 { @gesture = :drag }
  if @gesture is none { @pointer = at } else { drag_to(at) }
}

pub fn drag_to(at: Vec2) {
  @pointer = at
  if edit @unfinished is some(line) { line.extend(at) }
}

// A line that's let go part way stays, so that it can be finished by clicks.
pub fn release(at: Vec2, hit: Spot?) {
  move_to(at)
  if @gesture.take() is :drag and @held is :pencil(kind) {
    end = aiming.snap(at, hit)
    if @unfinished?.finish(end, kind, game.round.cave) is some(mark) { end_line(mark) }
  }
}

pub fn leave() { (@pointer, @gesture) = (none, none) }

fn pick_up_next() {
  pick_up(
    if game.round.kit.bottles.first() is some(dye) { :bottle(dye) } else { :pencil(:passage) }
  )
}

fn pour(dye: Dye, at: Vec2) {
  sinkhole = aiming.nearest(game.round.cave.sinkholes, at)
    else return toasts.show("Pour the dye into one of the lettered sinkholes.")

  game.play(:pour(dye, sinkhole))
}

fn build_dam(at: Vec2) {
  sinkhole = aiming.nearest_stream(game.round.cave.sinkholes, at)
    else return toasts.show("Build the dam on a stream that runs into a sinkhole.")

  game.play(:dam(sinkhole))
}

fn bore(at: Vec2) {
  spot = aiming.spot_under(at) else return toasts.show("That's outside the meadow.")
  if land.distance_to_water(at, land.mouths_of(game.round)) < hole_radius {
    return toasts.show("A hole so near the water would flood.")
  }

  game.play(:bore(spot))
}

// Returns whether there was one within reach.
fn choose_spring(at: Vec2) -> Bool {
  @chosen_spring = aiming.nearest(game.round.cave.springs, at)
  if @chosen_spring is none {
    toasts.show("Click a spring first, and then where its channels meet.")
  }

  @chosen_spring is not none
}

// Returns whether the pin went in.
fn pin(spring: Size, at: Vec2) -> Bool {
  spot = aiming.spot_under(at) else {
    toasts.show("That's outside the meadow.")
    return false
  }

  game.add_pin(spring, spot)
  drop_unfinished()
  true
}

// Returns whether that ended a line.
fn put_pencil_down(kind: Ground, at: Vec2, hit: Spot?) -> Bool {
  if edit @unfinished is some(line) {
    end_line(line.click(at, hit, kind, game.round.cave) else return false)
    return true
  }

  begin_line(at, hit)
  false
}

fn begin_line(at: Vec2, hit: Spot?) {
  @unfinished = Stroke.begin(aiming.snap(at, hit), game.round.cave)
    else return toasts.show("Begin the line at a sinkhole or a spring.")

  drag_to(at)
}

fn end_line(mark: Mark) {
  game.add_mark(mark)
  drop_unfinished()
}
