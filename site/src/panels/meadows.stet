// The list from which the player can go straight to any meadow.
import widgets/dialog
import ../game
import ../rules/levels { Level }
import ../transitions

pub view Meadows() {
  var is_open = false

  fn choose(level: Level) {
    @is_open = false
    await transitions.go_to_meadow(level)
  }

  <button class="small" aria-haspopup="dialog" on.click={@is_open = true}>"Meadows"</button>
  if @is_open {
    <dialog.Dialog aria-label="Choose a meadow" on.close={@is_open = false}>
      // The focus starts here, so that a second Enter doesn't choose a meadow.
      <h2 tabindex="-1" autofocus>"Choose a meadow"</h2>
      <p class="muted">"Your points go with you. An unfinished round is lost, and isn't scored."</p>
      <ul>
        for level in Level.all {
          <li><Choice level={level} on.click={await choose(level)}/></li>
        }
      </ul>
      <footer><button on.click={@is_open = false}>"Back to the meadow"</button></footer>
    </dialog.Dialog>
  }
}

view Choice(level: Level, ...button) {
  <button
    ...
    class="plain choice"
    aria-label={level.title}
    aria-describedby="about-{level.name}"
    aria-current={level == game.level}
  >
    <b>{level.title}</b>
    if level == game.level { <span class="badge primary">"You're here"</span> }
    <small id="about-{level.name}" class="muted">
      "{level.sinkholes} sinkholes · {level.springs} springs"
      if level.has_junctions { " · junctions" }
    </small>
  </button>
}
