// The connections and junctions that the player has marked, where each can be changed or erased.
import icons { Icon }
import ../game
import ../names
import ../rules/channel { Ground }
import ../rules/sketch { Mark }

pub view Marks() {
  <h2>"{game.sketch.marks.size} of {game.round.cave.channels.size} channels sketched"</h2>
  if game.sketch.marks.is_empty() {
    <p class="muted">
      "When you have an idea, take the pencil for that kind of channel and draw it."
    </p>
  }
  <ul>
    for mark in game.sketch.marks.values() key names.link(mark.link) {
      name = names.link(mark.link)
      <li>
        <b class="marked chalk-{mark.kind.name}">{name}</b>
        <select
          aria-label="Kind of {name}"
          value={mark.kind}
          on.change={game.add_mark(Mark { ..mark, kind: value })}
        >
          for kind in Ground.all { <option value={kind.name}>{kind.label}</option> }
        </select>
        <button
          class="ghost icon small"
          aria-label="Erase {name}"
          on.click={game.erase_mark(mark.link)}
        >
          <Icon name={icons.eraser}/>
        </button>
      </li>
    }
  </ul>
}

pub view JunctionPins() {
  <h2>"{game.sketch.pins.size.with_noun("junction", "junctions")} pinned"</h2>
  if game.sketch.pins.is_empty() {
    <p class="muted">
      "If two channels join on their way to a spring, pin the place with the Junction tool."
    </p>
  }
  <ul>
    for spring, spot in game.sketch.pins key spring {
      name = names.junction(spring)
      <li>
        <b class="pinned chalk-pin">{name}</b>
        <small class="pinned muted">"column {spot.x + 1}, row {spot.y + 1}"</small>
        <button
          class="ghost icon small"
          aria-label="Erase {name}"
          on.click={game.erase_pin(spring)}
        >
          <Icon name={icons.eraser}/>
        </button>
      </li>
    }
  </ul>
}
