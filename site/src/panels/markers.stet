// What's written on the ground. The pointer passes through it all.
import icons { Icon }
import shading { Vec2 }
import ../game
import ../names
import ../picture/layout { center_of, meadow_size }
import ../rules/grid { Spot }

// A pin and its name are up to this many rows tall, so nearer the top they hang downward.
const rows_for_pin = 6

// Going this many cells both across and down from a hole's center comes to its rim.
const rim_offset: F32 = 2.3

pub view Markers() {
  for k, hole in game.round.holes key k {
    <Marker at={rim_of(hole.center)} class="hole-number" role="img" aria-label="Hole {k + 1}">
      "{k + 1}"
    </Marker>
  }
  if game.is_revealed {
    for meeting in game.round.cave.junctions key meeting.spring {
      <Marker at={center_of(meeting.spot)} class="junction">
        {names.junction(meeting.spring)}
      </Marker>
    }
  }
  for spring, spot in game.sketch.pins key spring {
    <Marker
      at={center_of(spot)}
      class.hanging={spot.y < rows_for_pin}
      class="junction-pin chalk-pin"
      role="img"
      aria-label="Pin for {names.junction(spring)}"
    >
      {names.spring(spring)}
      <Icon name={icons.map_pin}/>
    </Marker>
  }
}

// A number stands on the side of its hole that faces the middle of the meadow. That keeps it on the
// screen, and away from the gauges.
fn rim_of(hole: Spot) -> Vec2 {
  inward = meadow_size / 2 - center_of(hole)
  center_of(hole) + inward.map(cells => if cells > 0 { rim_offset } else { -rim_offset })
}

view Marker(at: Vec2, children: view(), ...span) {
  live percents = at / meadow_size * 100

  <span ... style.left="{@percents.x}%" style.top="{@percents.y}%">children()</span>
}
