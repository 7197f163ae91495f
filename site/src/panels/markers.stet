// What's written on the ground. The pointer passes through it all.
import icons { Icon }
import ../game
import ../names
import ../picture/layout { center_of, meadow_size }
import ../rules/grid { Spot }

pub view Markers() {
  for k, hole in game.round.holes key k {
    <Marker spot={hole.center} class="hole-number" role="img" aria-label="Hole {k + 1}">"{k + 1}"</Marker>
  }
  if game.is_revealed {
    for meeting in game.round.cave.junctions key meeting.spring {
      <Marker spot={meeting.spot} class="junction">{names.junction(meeting.spring)}</Marker>
    }
  }
  for spring, spot in game.sketch.pins key spring {
    <Marker spot={spot} class="junction-pin chalk-pin" role="img" aria-label="Pin for {names.junction(spring)}">
      {names.spring(spring)}
      <Icon name={icons.map_pin}/>
    </Marker>
  }
}

view Marker(spot: Spot, children: view(), ...span) {
  live percents = center_of(spot) / meadow_size * 100

  <span ... style.left="{@percents.x}%" style.top="{@percents.y}%">children()</span>
}
