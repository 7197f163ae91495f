// How one round ends and the next begins. All that the page clears at those moments is listed here.
import widgets/dialog
import ./game
import ./panels/cursor
import ./pointer
import ./rules/levels { Level }
import ./tools

// What can't be cleared by a call starts over when this changes: the two tasks below, the picture
// in meadow.stet and the pages in panels/notebook.stet. The level won't do for that, since the
// present meadow can be chosen again.
pub var meadows_opened = 1

pub fn end_round() {
  game.reveal_ground()
  game.stop_hurrying()
  tools.drop_unfinished()
  pointer.call_off_tap()
}

pub fn go_to_next_meadow() {
  game.next_meadow()
  start_afresh()
}

pub fn go_to_meadow(chosen: Level) {
  if game.has_begun and not game.is_revealed {
    is_sure = await dialog.confirm(
      "Go to {chosen.title}?",
      detail: "This round will be lost, with its cave, its notebook and its sketch.",
      accept: "Leave the round",
      is_destructive: true,
    )
    if not is_sure { return }
  }

  game.choose_meadow(chosen)
  start_afresh()

  // Only a choice can cut a round short, so only it stops a drag and drops the aim.
  pointer.call_off_press()
  tools.aim_at(none)
}

fn start_afresh() {
  game.stop_hurrying()
  tools.drop_unfinished()
  tools.pick_up_next()
  pointer.call_off_tap()
  cursor.put_away()
  @meadows_opened += 1
}

// On a phone, the buttons that end and begin a round are far below the meadow.
task return_to_top {
  restart on @meadows_opened, game.is_revealed

  Window.scroll("html", 0, 0)
}

// A toast is about the meadow that it came up in. Only its own button can take it down early.
task dismiss_toasts {
  restart on @meadows_opened

  for k in reverse 0..Window.find(".toast button", "").size {
    Window.click_match(".toast button", k)
  }
}
