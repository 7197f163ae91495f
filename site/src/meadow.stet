// The view of the meadow, and the loop that draws it.
import browser
import gpu
import graphics
import shading { Vec2, vec2 }
import ./game
import ./panels/pins { Pins }
import ./picture/chalk
import ./picture/dabs { Dab }
import ./picture/layout
import ./picture/scene { Scene }
import ./rules/grid { Spot }
import ./tools

// A touch that strays more than this many pixels isn't a tap.
const tap_slack = 12.0

// Where a touch began, in the window and on the meadow.
data Tap { client_x: F64, client_y: F64, at: Vec2, hit: Spot? }

var screen: HTMLCanvasElement? = none
var has_gpu: Bool? = none

// The id of the pointer that's pressing on the meadow. Others are ignored until it lets go.
var presser: Int? = none

// The touch that will use the tool in hand when it lifts, unless it's called off first.
var tap: Tap? = none

// A second finger calls it off, wherever on the page that is. So does a change of tool or of round.
task call_off_taps {
  restart on tools.held, game.meadows_opened, game.is_revealed

  @tap = none
  document.on_pointerdown(event => if not event.is_primary { @tap = none })
  await sleep(forever)
}

// A browser may take its GPU away, as after a long sleep, and then have none for a while.
task find_gpu {
  loop {
    @has_gpu = await gpu.start()
    if @has_gpu == true {
      await gpu.lost()
      @has_gpu = none
    }

    await sleep(2s)
  }
}

task animate {
  run while @has_gpu == true and @screen is some(canvas)
  restart on game.meadows_opened

  var picture = Scene(game.shown, game.level)
  var last_frame = await Window.next_frame()
  loop {
    now = await Window.next_frame()

    // A hidden tab gets no frames, so the gap is limited.
    seconds = min(now - last_frame, 250.0) / 1000.0
    last_frame = now
    game.pass_time(seconds)
    picture.advance(F32(seconds), game.shown, game.is_revealed)
    graphics.resize_to_display(canvas, most_pixels: 2_500_000)
    picture.draw(canvas, game.shown, chalk_marks(F32(picture.time)))
  }
}

fn chalk_marks(time: F32) -> List<Dab> {
  // The lines get thinner once there are channels to see under them.
  thickness: F32 = if game.is_revealed { 0.11 } else { 0.24 }
  var marks = tools.targets().flat_map(target => chalk.ring(target, time))
  if game.is_revealed {
    for meeting in game.round.cave.junctions {
      marks += chalk.ring(layout.center_of(meeting.spot), time)
    }
  }

  for _, mark in game.sketch.marks { marks += chalk.line(mark.route, mark.kind, thickness) }
  if tools.unfinished is some(line) and tools.held is :pencil(kind) {
    marks += chalk.line(line.route, kind, thickness)
  }

  marks
}

fn place_of(event: PointerEvent) -> Vec2 {
  camera = layout.camera_for(F32(event.width), F32(event.height))
  camera.top_left + vec2(F32(event.x), F32(event.y)) * (camera.size.x / F32(max(event.width, 1.0)))
}

fn is_stray(event: PointerEvent) -> Bool { @presser is some(id) and id != event.id }

fn press(event: PointerEvent) {
  if is_stray(event) or event.button != 0 { return }
  @presser = event.id
  at = place_of(event)
  hit = pins.hit_at(at)
  if (event.touch or event.pen) and not tools.is_drawing {
    @tap = Tap { client_x: event.client_x, client_y: event.client_y, at, hit }
  } else {
    tools.press(at, hit)
  }
}

fn follow(event: PointerEvent) {
  if is_stray(event) { return }
  if @tap?.is_near(event) == false { @tap = none }
  tools.move_to(place_of(event))
}

fn Tap.is_near(self, event: PointerEvent) -> Bool {
  (event.client_x - @client_x).hypot(event.client_y - @client_y) <= tap_slack
}

fn release(event: PointerEvent) {
  if @presser != event.id { return }
  @presser = none
  if @tap.take() is some(touch) and touch.is_near(event) { tools.click(touch.at, touch.hit) }
  at = place_of(event)
  tools.release(at, pins.hit_at(at))
}

fn leave(event: PointerEvent) {
  if is_stray(event) { return }
  (@presser, @tap) = (none, none)
  tools.leave()
}

pub view Meadow() {
  <div class="meadow">
    <canvas
      class.drawing={tools.is_drawing}
      role="img"
      aria-label="A meadow, with sinkholes in the north and springs in the south."
      on.mount={@screen = element}
      on.pointerdown={press(event)}
      on.pointermove={follow(event)}
      on.pointerup={release(event)}
      on.pointerleave={leave(event)}
      on.pointercancel={leave(event)}
    ></canvas>
    <Pins/>
    if @has_gpu == false { <p class="alert no-gpu">"This page needs WebGPU."</p> }
  </div>
}
