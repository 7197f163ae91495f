// The labels on the sinkholes and springs. The pointer passes through them to the meadow, but they
// are buttons so that the keyboard can reach each place too.
import ../game
import ../names
import ../picture/layout { center_of, meadow_size }
import ../rules/grid { Spot }
import ../tools

pub view Pins() {
  <div class="pins" class.aside={game.is_revealed}>
    cave = game.round.cave
    dams = game.round.dams
    for k, spot in cave.sinkholes key k {
      flow = gauge(cave.stream_flow(k, []), cave.stream_flow(k, dams))
      <Pin spot={spot} name={names.sinkhole(k)} flow={flow} is_spring={false}/>
    }
    for k, spot in cave.springs key k {
      flow = gauge(cave.spring_flow(k, []), cave.spring_flow(k, dams))
      <Pin spot={spot} name={names.spring(k)} flow={flow} is_spring={true}/>
    }
  </div>
}

// Once a dam has lowered a flow, the gauge shows what it was before as well.
fn gauge(natural: Int, now: Int) -> Text {
  if now == natural { "{now}" } else { "{natural} → {now}" }
}

view Pin(spot: Spot, name: Str, flow: Str, is_spring: Bool) {
  live place = center_of(spot) / meadow_size * 100

  <button
    class="plain pin"
    class.spring={is_spring}
    style.left="{@place.x}%"
    style.top="{@place.y}%"
    on.click={tools.click(center_of(spot))}
  >
    <b>{name}</b>
    " {flow} L/s"
  </button>
}
