// What the page says about how to play.
import icons { Icon }
import widgets/dialog
import widgets/shortcuts
import ../game
import ../keys
import ../names
import ../rules/scoring {
  connection_points, false_mark_penalty, false_pin_penalty, junction_points, kind_points,
  place_points, route_points,
}
import ../tools

pub fn next_step() -> Text {
  if game.is_revealed {
    return "This is where the water goes. Click a sinkhole to pour in more dye."
  }

  match tools.held {
    :bottle(dye) => "Click a sinkhole to pour in the {dye.name} dye, then watch the springs."
    :dam => "Dam a stream to halve its flow, and see which springs fall."
    :drill => "Bore a hole to look underground. Rushes and blue flowers grow over water."
    :pencil(_) if tools.unfinished is not none => "End the line in one of the rings."
    :pencil(_) => "Drag from a sinkhole to a spring, the way you think the water runs."
    :junction => match tools.chosen_spring {
      some(spring) => "Now click the place where {names.spring(spring)}'s channels meet."
      none => "Click a spring whose channels you think join."
    }
  }
}

pub view Help() {
  var is_open = false

  <button
    class="ghost icon"
    aria-label="How to play"
    data-tip="How to play"
    on.click={@is_open = true}
  >
    <Icon name={icons.book_open}/>
  </button>
  if @is_open {
    <dialog.Dialog aria-label="The rules" on.close={@is_open = false}>
      <h2 tabindex="-1" autofocus>"Where does the water go?"</h2>
      <p>
        "Each sinkhole feeds one or two springs, by hidden channels that can cross without mixing."
      </p>
      <ul>
        <li><b>"Dye"</b> " shows where a channel ends, and its plume shows what's on the way."</li>
        <li><b>"The gauges"</b> " add up, since every liter that sinks comes out at a spring."</li>
        <li><b>"A dam"</b> " halves a stream, and lowers just the springs that it feeds."</li>
        <li>
          <b>"A test hole"</b> " shows what's under it, and any dye that passes. Try the rushes. "
          "The notebook logs each stretch of water within three cells: its ground, its flow, "
          "and the dyes that have passed since you bored. It can't say whose water that is."
        </li>
      </ul>
      <p>
        "A true connection earns {connection_points} points, its kind {kind_points} more, "
        "and its course up to {route_points}. A false one costs {false_mark_penalty}."
      </p>
      <h3>"Junctions"</h3>
      <p>
        "From Bracken Side on, two channels that feed one spring may join, at least eight cells above it. "
        "Every such cave has a pair that joins, and a pair that doesn't. Sketch each from end to end."
      </p>
      <ul>
        <li>
          <b>"The shared stretch"</b>
          " carries both flows and both dyes, so a hole over a junction "
          "logs two arms and their sum. A pool in it makes both channels pools."
        </li>
        <li>
          <b>"A dam"</b>
          " on either stream halves the speed of dye in both channels, though it only "
          "takes its own water. The notebook says which spring's plume was slowed."
        </li>
        <li>
          <b>"To pin one,"</b>
          " take the Junction tool, click a spring, and then click where its channels "
          "meet. Escape drops the spring. A new pin replaces its old one, and the notebook erases it."
        </li>
      </ul>
      <p>
        "A pin earns {junction_points} points if its spring's channels join, and {place_points} more "
        "within three cells of the junction. Any other pin costs {false_pin_penalty}."
      </p>
      <h3>"Choosing a meadow"</h3>
      <p>
        "The notebook's Meadows button lists all five, and you can go to any of them at any time. "
        "It opens with its whole kit and an empty notebook. You keep your points, but a round "
        "only scores if you turn its ground transparent before you leave. The game asks first, "
        "if that would lose a round that you've begun."
      </p>
      <details>
        <summary>"Keys"</summary>
        <p>
          "Tab goes to each sinkhole and spring, and Enter uses the tool in hand. "
          "From there, the arrow keys cross the meadow, to steer a line, aim the drill or place a pin."
        </p>
        <shortcuts.Sheet commands={keys.commands}/>
      </details>
      <footer><button on.click={@is_open = false}>"Back to the meadow"</button></footer>
    </dialog.Dialog>
  }
}
