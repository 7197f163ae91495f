// The panel beside the meadow.
import widgets/dialog
import ../game
import ../transitions
import ./help { Help }
import ./log { Log }
import ./marks { JunctionPins, Marks }
import ./meadows { Meadows }
import ./readings { FieldGuide, Readings }
import ./results { Results }

fn reveal_if_sure() {
  unmarked = game.round.cave.channels.size - game.sketch.marks.size
  detail = "You have {unmarked.with_noun("channel", "channels")} left to sketch."
  if unmarked <= 0 or await dialog.confirm("End the round?", detail: detail, accept: "End it") {
    transitions.end_round()
  }
}

pub view Notebook() {
  <aside aria-label="Field notebook">
    <header>
      <hgroup>
        <h1>"Follow the " <em>"Green"</em> " Dye"</h1>
        <p class="muted">"{game.level.title} · {game.total_points.with_commas()} points"</p>
      </hgroup>
      <Meadows/>
      <Help/>
    </header>
    <div class="pages" key={(transitions.meadows_opened, game.is_revealed)}>
      if game.is_revealed { <Results/> } else { <FieldGuide/> }
      <Readings/>
      <Log/>
      if not game.is_revealed { <Marks/> }
      if not game.is_revealed and game.level.has_junctions { <JunctionPins/> }
    </div>
    <footer>
      if game.is_revealed {
        // This takes the other button's place, so it waits, or a double click would skip the
        // replay.
        <button
          class="primary"
          disabled={game.replay?.has_reached_first_pour() != true}
          on.click={transitions.go_to_next_meadow()}
        >
          "On to {game.level.next().title}"
        </button>
      } else {
        <button class="primary" on.click={await reveal_if_sure()}>
          "Turn the ground transparent"
        </button>
      }
    </footer>
  </aside>
}
