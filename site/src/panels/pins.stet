// The labels on the sinkholes and springs. The pointer passes through them to the meadow, but they
// are buttons so that the keyboard can reach each place too. From any of them, the arrow keys move
// a cursor over the rest of the meadow.
import icons { Icon }
import page
import shading { Vec2 }
import ../aiming
import ../game
import ../names
import ../picture/layout { center_of, meadow_size }
import ../rules/grid { Spot, spot_at }
import ../tools
import ./markers { Markers }

var cursor: Spot? = none

task put_cursor_away {
  restart on game.meadows_opened

  @cursor = none
}

table step_for(key: Str) -> (Int, Int)? {
  "ArrowLeft"  => (-1, 0)
  "ArrowRight" => (1, 0)
  "ArrowUp"    => (0, -1)
  "ArrowDown"  => (0, 1)
  else         => none
}

fn move_cursor(from: Spot, event: KeyEvent) {
  // With these keys held, an arrow belongs to the browser.
  if event.alt or event.ctrl or event.meta { return }
  (east, south) = step_for(event.key) else return
  event.prevent_default()
  to = spot_at(from.x + east, from.y + south) else return
  @cursor = to
  tools.drag_to(center_of(to))
  Window.focus("cursor")
}

// The sinkhole or spring whose ring, or else whose label, is at this place.
pub fn hit_at(at: Vec2) -> Spot? {
  spots = game.round.cave.sinkholes + game.round.cave.springs
  aiming.ring_at(spots, at) else label_at(spots, at)
}

// A label's size goes by its text and by the screen, so it has to be measured.
fn label_at(spots: [Spot], at: Vec2) -> Spot? {
  (map, share) = (try page.rect(".pins"), at / meadow_size)
  (x, y) = (map.x + map.width * F64(share.x), map.y + map.height * F64(share.y))
  for spot in spots {
    box = try page.rect("#{label_id(spot)}")
    if box.x <= x < box.x + box.width and box.y <= y < box.y + box.height { return spot }
  }

  none
}

fn label_id(spot: Spot) -> HtmlName { "label-{spot.x}-{spot.y}" }

pub view Pins() {
  <div class="pins" class.aside={game.is_revealed}>
    cave = game.shown.cave
    dams = game.shown.dams
    for k, spot in cave.sinkholes key k {
      flow = gauge(cave.stream_flow(k, []), cave.stream_flow(k, dams))
      <Pin spot={spot} row={cave.sinkholes} name={names.sinkhole(k)} flow={flow} is_spring={false}/>
    }
    for k, spot in cave.springs key k {
      flow = gauge(cave.spring_flow(k, []), cave.spring_flow(k, dams))
      <Pin spot={spot} row={cave.springs} name={names.spring(k)} flow={flow} is_spring={true}/>
    }
    <Markers/>
    if @cursor is some(spot) {
      <Place
        spot={spot}
        id="cursor"
        class="plain cursor"
        aria-label="Column {spot.x + 1}, row {spot.y + 1}"
      >
        <Icon name={icons.crosshair}/>
      </Place>
    }
  </div>
}

// Once a dam has lowered a flow, the gauge shows what it was before as well.
pub fn gauge(natural: Int, now: Int) -> Text {
  if now == natural { "{now}" } else { "{natural} → {now}" }
}

// How many cells wide a label may be. It reaches less than halfway to the next place in its row, so
// no two labels there can meet, whatever their text and font.
fn room_for(spot: Spot, row: [Spot]) -> F32 {
  gaps = row.filter(other => other != spot).map(other => (other.x - spot.x).abs())
  F32(gaps.min() else grid.width) - 0.2
}

view Pin(spot: Spot, row: [Spot], name: Str, flow: Str, is_spring: Bool) {
  <Place
    spot={spot}
    id={label_id(spot)}
    class="plain pin"
    class.spring={is_spring}
    style.max-width="{room_for(spot, row) / meadow_size.x * 100}%"
  >
    <b>{name}</b>
    " {flow} L/s"
  </Place>
}

// Pressing this button is the same as clicking the meadow under it.
view Place(spot: Spot, children: view(), ...button) {
  live percents = center_of(spot) / meadow_size * 100

  <button
    ...
    style.left="{@percents.x}%"
    style.top="{@percents.y}%"
    on.click={tools.use(center_of(spot), hit_at(center_of(spot)))}
    on.keydown={move_cursor(spot, event)}
  >
    children()
  </button>
}
