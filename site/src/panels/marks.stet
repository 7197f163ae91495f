// The connections that the player has sketched, where each can be changed or erased.
import icons { Icon }
import ../game
import ../names
import ../rules/channel { Ground }
import ../rules/sketch { Mark }

pub view Marks() {
  <h2>"{game.sketch.marks.size} of {game.round.cave.channels.size} channels sketched"</h2>
  if game.sketch.marks.is_empty() {
    <p class="muted">
      "When you have an idea, take the pencil for that kind of channel and draw it."
    </p>
  }
  <ul>
    for mark in game.sketch.marks.values() key names.link(mark.link) {
      name = names.link(mark.link)
      <li>
        <b class="marked chalk-{mark.kind.name}">{name}</b>
        <select
          aria-label="Kind of {name}"
          value={mark.kind}
          on.change={game.add_mark(Mark { ..mark, kind: value })}
        >
          for kind in Ground.all { <option value={kind.name}>{kind.label}</option> }
        </select>
        <button
          class="ghost icon small"
          aria-label="Erase {name}"
          on.click={game.erase_mark(mark.link)}
        >
          <Icon name={icons.eraser}/>
        </button>
      </li>
    }
  </ul>
}
