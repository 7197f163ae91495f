// Follows a press on the meadow, by a mouse, a finger or a stylus, from coming down to lifting. It
// decides when and where the tool in hand is used, and tools.stet says what that does. The second
// press of a double click is dropped by double_clicks.stet.
import browser
import shading { Vec2, vec2 }
import ./aiming
import ./game
import ./panels/labels
import ./picture/layout
import ./rules/grid { Spot }
import ./tools

const most_pixels_in_tap = 12.0
const least_cells_in_drag: F32 = 1

// What a press is, so far.
type Press =
  // A mouse uses the tool as it comes down, and so does any pointer that has a pencil.
  | click(at: Vec2)
  // A click that strays becomes a drag, which may end a line as it lifts.
  | drag
  // A finger or a stylus with no pencil may be about to scroll, so it uses the tool as it lifts.
  | tap(from: TapStart)
  // A tap that strays is called off, and does no more than aim.
  | called_off

// Where a tap began, in the window and on the meadow.
data TapStart { client_x: F64, client_y: F64, at: Vec2, hit: Spot? }

var press: Press? = none

// The pointer that made the press. Others are ignored until it lifts.
var presser_id = 0

pub fn come_down(event: PointerEvent) {
  if is_another_pointer(event) or event.button != 0 { return }
  @presser_id = event.id
  at = place_of(event)
  hit = hit_at(at)
  if (event.touch or event.pen) and not tools.is_drawing {
    @press = :tap(TapStart { client_x: event.client_x, client_y: event.client_y, at, hit })
  } else {
    @press = :click(at)
    tools.use(at, hit)
  }
}

pub fn move(event: PointerEvent) {
  if is_another_pointer(event) { return }
  at = place_of(event)
  match @press {
    some(:click(start)) if (at - start).length() >= least_cells_in_drag => @press = :drag
    some(:tap(start)) if not start.is_near(event) => @press = :called_off
    else => {}
  }

  if @press is some(:click(_) | :drag) { tools.drag_to(at) } else { tools.aim_at(at) }
}

pub fn lift(event: PointerEvent) {
  if @press is none or is_another_pointer(event) { return }

  // A browser may not report the last of a pointer's moves.
  move(event)
  at = place_of(event)
  match @press.take() {
    some(:tap(start)) => tools.use(start.at, start.hit)
    some(:drag) => tools.end_drag(at, hit_at(at))
    else => {}
  }
}

// The pointer has left the meadow, or the browser has taken it over to scroll.
pub fn leave(event: PointerEvent) {
  if is_another_pointer(event) { return }
  @press = none
  tools.aim_at(none)
}

pub fn call_off_press() {
  if @press is not none { @press = :called_off }
}

pub fn call_off_tap() {
  if @press is some(:tap(_)) { call_off_press() }
}

// A second finger calls a tap off, wherever on the page that is. So does a change of tool.
task call_off_taps {
  restart on tools.held

  call_off_tap()
  document.on_pointerdown(event => if not event.is_primary { call_off_tap() })
  await sleep(forever)
}

fn is_another_pointer(event: PointerEvent) -> Bool {
  @press is not none and event.id != @presser_id
}

fn TapStart.is_near(self, event: PointerEvent) -> Bool {
  (event.client_x - @client_x).hypot(event.client_y - @client_y) <= most_pixels_in_tap
}

fn place_of(event: PointerEvent) -> Vec2 {
  camera = layout.camera_for(F32(event.width), F32(event.height))
  camera.top_left + vec2(F32(event.x), F32(event.y)) * (camera.size.x / F32(max(event.width, 1.0)))
}

// The sinkhole or spring whose ring, or else whose label, is at this place.
pub fn hit_at(at: Vec2) -> Spot? {
  spots = game.round.cave.sinkholes + game.round.cave.springs
  aiming.ring_at(spots, at) else labels.label_at(spots, at)
}
