// How the keyboard reaches the meadow. Each label is a button, and from any of them the arrow keys
// move a cursor over the other cells.
import icons { Icon }
import ../picture/layout { center_of, meadow_size }
import ../pointer
import ../rules/grid { Spot, spot_at }
import ../tools

var cursor: Spot? = none

pub fn put_away() { @cursor = none }

table step_for(key: Str) -> (Int, Int)? {
  "ArrowLeft"  => (-1, 0)
  "ArrowRight" => (1, 0)
  "ArrowUp"    => (0, -1)
  "ArrowDown"  => (0, 1)
  else         => none
}

fn move_cursor(from: Spot, event: KeyEvent) {
  // With these keys held, an arrow belongs to the browser.
  if event.alt or event.ctrl or event.meta { return }
  (east, south) = step_for(event.key) else return
  event.prevent_default()
  to = spot_at(from.x + east, from.y + south) else return
  @cursor = to
  tools.drag_to(center_of(to))
  Window.focus("cursor")
}

pub view Cursor() {
  if @cursor is some(spot) {
    <CellButton
      spot={spot}
      id="cursor"
      class="plain cursor"
      aria-label="Column {spot.x + 1}, row {spot.y + 1}"
    >
      <Icon name={icons.crosshair}/>
    </CellButton>
  }
}

// Pressing this button is the same as clicking the middle of its cell.
pub view CellButton(spot: Spot, children: view(), ...button) {
  live percents = center_of(spot) / meadow_size * 100

  <button
    ...
    style.left="{@percents.x}%"
    style.top="{@percents.y}%"
    on.click={tools.use(center_of(spot), pointer.hit_at(center_of(spot)))}
    on.keydown={move_cursor(spot, event)}
  >
    children()
  </button>
}
