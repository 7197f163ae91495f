// The view of the meadow, and the loop that draws it.
import browser
import gpu
import graphics
import ./game
import ./panels/cursor { Cursor }
import ./panels/labels { Labels }
import ./panels/markers { Markers }
import ./picture/chalk
import ./picture/dabs { Dab }
import ./picture/layout { center_of, ring_radius }
import ./picture/scene { Scene }
import ./pointer
import ./rules/hole { hole_radius }
import ./tools
import ./transitions

var screen: HTMLCanvasElement? = none
var has_gpu: Bool? = none

// A browser may take its GPU away, as after a long sleep, and then have none for a while.
task find_gpu {
  loop {
    @has_gpu = await gpu.start()
    if @has_gpu == true {
      await gpu.lost()
      @has_gpu = none
    }

    await sleep(2s)
  }
}

task animate {
  run while @has_gpu == true and @screen is some(canvas)
  restart on transitions.meadows_opened

  var picture = Scene(game.shown, game.level)
  var last_frame = await Window.next_frame()
  loop {
    now = await Window.next_frame()

    // A hidden tab gets no frames, so the gap is limited.
    seconds = min(now - last_frame, 250.0) / 1000.0
    last_frame = now
    game.pass_time(seconds)
    picture.advance(F32(seconds), game.shown, game.is_revealed)
    graphics.resize_to_display(canvas, most_pixels: 2_500_000)
    picture.draw(canvas, game.shown, chalk_marks(F32(picture.time)))
  }
}

fn chalk_marks(time: F32) -> List<Dab> {
  // The lines get thinner once there are channels to see under them.
  thickness: F32 = if game.is_revealed { 0.11 } else { 0.24 }

  // The drill's ring shows how wide its hole will be.
  radius: F32 = if tools.held == :drill { hole_radius } else { ring_radius }
  var marks = tools.targets().flat_map(target => chalk.ring(target, radius, time))
  if game.is_revealed {
    for meeting in game.round.cave.junctions {
      marks += chalk.ring(center_of(meeting.spot), ring_radius, time)
    }
  }

  for _, mark in game.sketch.marks { marks += chalk.line(mark.route, mark.kind, thickness) }
  if tools.unfinished is some(line) and tools.held is :pencil(kind) {
    marks += chalk.line(line.route, kind, thickness)
  }

  marks
}

pub view Meadow() {
  <div class="meadow">
    <canvas
      class.drawing={tools.is_drawing}
      role="img"
      aria-label="A meadow, with sinkholes in the north and springs in the south."
      on.mount={@screen = element}
      on.pointerdown={pointer.come_down(event)}
      on.pointermove={pointer.move(event)}
      on.pointerup={pointer.lift(event)}
      on.pointerleave={pointer.leave(event)}
      on.pointercancel={pointer.leave(event)}
    ></canvas>
    <div class="map">
      <Labels/>
      <Markers/>
      <Cursor/>
    </div>
    if @has_gpu == false { <p class="alert no-gpu">"This page needs WebGPU."</p> }
  </div>
}
