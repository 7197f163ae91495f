// The tool in the player's hand, and what the pointer does with it.
import shading { Vec2 }
import widgets/toasts
import ./aiming
import ./game
import ./picture/land
import ./rules/round { hole_radius }
import ./rules/tracing { Dye }

pub type Tool = bottle(Dye) | dam | drill

pub var held = Tool.bottle(:green)

pub fn pick_up(tool: Tool) { @held = tool }

pub fn is_available(tool: Tool) -> Bool {
  match tool {
    :bottle(dye) => game.round.kit.bottles.has(dye)
    :dam => game.round.kit.dams > 0
    :drill => game.round.kit.borings > 0
  }
}

pub fn press(at: Vec2) {
  match @held {
    :bottle(dye) => pour(dye, at)
    :dam => build_dam(at)
    :drill => bore(at)
  }

  if not is_available(@held) { pick_up_next() }
}

fn pick_up_next() {
  if game.round.kit.bottles.first() is some(dye) { @held = :bottle(dye) }
}

fn pour(dye: Dye, at: Vec2) {
  sinkhole = aiming.nearest(game.round.cave.sinkholes, at)
    else return toasts.show("Pour the dye into one of the lettered sinkholes.")

  game.play(:pour(dye, sinkhole))
}

fn build_dam(at: Vec2) {
  sinkhole = aiming.nearest_stream(game.round.cave.sinkholes, at)
    else return toasts.show("Build the dam on a stream that runs into a sinkhole.")

  game.play(:dam(sinkhole))
}

fn bore(at: Vec2) {
  spot = aiming.spot_under(at) else return toasts.show("That's outside the meadow.")
  if land.distance_to_water(at, land.mouths_of(game.round)) < hole_radius {
    return toasts.show("A hole so near the water would flood.")
  }

  game.play(:bore(spot))
}
