// What's written on the ground. The pointer passes through it all.
import ../game
import ../picture/layout { center_of, meadow_size }
import ../rules/grid { Spot }

pub view Markers() {
  for k, hole in game.round.holes key k {
    <Marker spot={hole.center} class="hole-number" role="img" aria-label="Hole {k + 1}">"{k + 1}"</Marker>
  }
}

view Marker(spot: Spot, children: view(), ...span) {
  live percents = center_of(spot) / meadow_size * 100

  <span ... style.left="{@percents.x}%" style.top="{@percents.y}%">children()</span>
}
