// The labels on the sinkholes and springs, each with a name and a gauge. The pointer passes through
// them to the meadow, but they are buttons so that the keyboard can reach each place too.
import page
import shading { Vec2 }
import ../game
import ../names
import ../picture/layout { meadow_size }
import ../rules/grid { Spot }
import ./cursor { CellButton }
import ./gauge

// The spot whose label is at this place. A label's size goes by its text and by the screen, so it
// has to be measured.
pub fn label_at(spots: [Spot], at: Vec2) -> Spot? {
  (map, share) = (try page.rect(".map"), at / meadow_size)
  (x, y) = (map.x + map.width * F64(share.x), map.y + map.height * F64(share.y))
  for spot in spots {
    box = try page.rect("#{label_id(spot)}")
    if box.x <= x < box.x + box.width and box.y <= y < box.y + box.height { return spot }
  }

  none
}

fn label_id(spot: Spot) -> HtmlName { "label-{spot.x}-{spot.y}" }

pub view Labels() {
  cave = game.shown.cave
  dams = game.shown.dams

  for k, spot in cave.sinkholes key k {
    flow = gauge.reading(cave.stream_flow(k, []), cave.stream_flow(k, dams))
    <Label spot={spot} row={cave.sinkholes} name={names.sinkhole(k)} flow={flow} is_spring={false}/>
  }
  for k, spot in cave.springs key k {
    flow = gauge.reading(cave.spring_flow(k, []), cave.spring_flow(k, dams))
    <Label spot={spot} row={cave.springs} name={names.spring(k)} flow={flow} is_spring={true}/>
  }
}

// How many cells wide a label may be. It reaches less than halfway to the next place in its row, so
// no two labels there can meet, whatever their text and font.
fn room_for(spot: Spot, row: [Spot]) -> F32 {
  gaps = row.filter(other => other != spot).map(other => (other.x - spot.x).abs())
  F32(gaps.min() else grid.width) - 0.2
}

view Label(spot: Spot, row: [Spot], name: Str, flow: Str, is_spring: Bool) {
  <CellButton
    spot={spot}
    id={label_id(spot)}
    class="plain label"
    class.spring={is_spring}
    class.aside={game.is_revealed}
    style.max-width="{room_for(spot, row) / meadow_size.x * 100}%"
  >
    <b>{name}</b>
    " {flow}"
  </CellButton>
}
