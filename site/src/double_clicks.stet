// A double click counts once. Its second press is dropped wherever the first has changed what that
// press would do: by closing a dialog, or by using a tool. Taps count as clicks here.
import browser
import shading { Vec2 }

const double_click_time = 1s

// A click that closes a dialog uncovers something else: the meadow, a button or another dialog.
// A second press within this many pixels wasn't aimed at that, so nothing on the page hears it.
const pixels_from_dialog_click = 30.0

data DialogClick { dialog: Element, x: F64, y: F64 }

// The latest click on a dialog or its backdrop, for as long as a second one could follow it.
var dialog_click: DialogClick? = none

// Whether the press that's under way is that second one.
var is_dropping = false

task drop_presses_after_dialogs {
  document.on_pointerdown(event => drop_if_second(event), capture: true)
  document.on_pointerup(event => note_dialog_click(event), capture: true)
  document.on_click(event => finish_dropping(event), capture: true)
  document.on_keydown(_ => (@dialog_click, @is_dropping) = (none, false), capture: true)
  await sleep(forever)
}

fn drop_if_second(event: MouseEvent) {
  @is_dropping = @dialog_click is some(first)
    and not first.dialog.is_connected
    and (event.client_x - first.x).hypot(event.client_y - first.y) <= pixels_from_dialog_click
  if not @is_dropping { @dialog_click = none }
  drop(event)
}

fn note_dialog_click(event: MouseEvent) {
  dialog = event.target?.as<Element>()?.closest("dialog") else return
  if not @is_dropping {
    remember(DialogClick { dialog, x: event.client_x, y: event.client_y })
  }
}

fn finish_dropping(click: Event) {
  drop(click)
  @is_dropping = false
}

fn drop(event: Event) {
  if not @is_dropping { return }
  event.prevent_default()
  event.stop_propagation()
}

action remember(click: DialogClick) {
  restart if running

  @dialog_click = click

  // Finding a new cave can hold up the page, and the second press with it, for longer than the
  // whole time. Waiting in halves leaves one of them for afterward.
  for _ in 0..2 { await sleep(double_click_time / 2) }
  @dialog_click = none
}

// After some uses of a tool, the same again would do something else, such as pour the next bottle.
// tools.stet notes those, and ignores a second use within this many cells, by the keyboard too.
const cells_from_tool_use: F32 = 4

data ToolUse { at: Vec2, time: MonotonicTime }

var tool_use: ToolUse? = none

pub fn note_tool_use(at: Vec2) { @tool_use = ToolUse { at, time: Clock.monotonic() } }
pub fn forget_tool_use() { @tool_use = none }

pub fn repeats_tool_use(at: Vec2) -> Bool {
  first = @tool_use else return false
  Clock.monotonic() - first.time < double_click_time
    and (at - first.at).length() <= cells_from_tool_use
}
