// A click that closes a dialog uncovers something else: the meadow, a button or another dialog.
// The rest of a double click or tap wasn't aimed at that, so it's dropped before anything hears it.
import browser

// A press is the rest of a double click if it's this near in time, and in pixels.
const double_click_time = 1s
const double_click_reach = 30.0

data Click { dialog: Element, x: F64, y: F64 }

// The latest click on a dialog or its backdrop, for as long as a second one could follow it.
var first: Click? = none

// Whether the press that's under way is that second one.
var is_dropping = false

task drop_second_clicks {
  document.on_pointerdown(event => press(event), capture: true)
  document.on_pointerup(event => release(event), capture: true)
  document.on_click(event => end_press(event), capture: true)
  document.on_keydown(_ => (@first, @is_dropping) = (none, false), capture: true)
  await sleep(forever)
}

fn press(event: MouseEvent) {
  @is_dropping = @first is some(click)
    and not click.dialog.is_connected
    and (event.client_x - click.x).hypot(event.client_y - click.y) <= double_click_reach
  if not @is_dropping { @first = none }
  drop(event)
}

fn release(event: MouseEvent) {
  dialog = event.target?.as<Element>()?.closest("dialog") else return
  if not @is_dropping {
    remember(Click { dialog, x: event.client_x, y: event.client_y })
  }
}

fn end_press(click: Event) {
  drop(click)
  @is_dropping = false
}

fn drop(event: Event) {
  if not @is_dropping { return }
  event.prevent_default()
  event.stop_propagation()
}

action remember(click: Click) {
  restart if running

  @first = click

  // Finding a new cave can hold up the page, and the second press with it, for longer than the
  // whole time. Waiting in halves leaves one of them for afterward.
  for _ in 0..2 { await sleep(double_click_time / 2) }
  @first = none
}
