// The page: the meadow, the tools under it, and the notebook beside it.
import widgets/dialog
import widgets/toasts
import widgets/tooltips
import ./game
import ./keys
import ./meadow { Meadow }
import ./panels/notebook { Notebook }
import ./panels/toolbar { Toolbar }
import ./rules/expedition { Expedition }

// The page makes one Expedition as it opens. No handler or task can make another to replace it.
claim never uses Expedition.new except [game.expedition]

// A round that has begun is only thrown away after the player has said yes.
claim before Expedition.choose_meadow(visit, _) {
  spec used = visit.round.traces.size + visit.round.dams.size + visit.round.holes.size
  spec sketched = visit.sketch.marks.size + visit.sketch.pins.size
  visit.is_revealed() or used + sketched == 0 or dialog.confirm returned true
}

// On a phone, the buttons that end and begin a round are far below the meadow.
task return_to_top {
  restart on game.meadows_opened, game.is_revealed

  Window.scroll("html", 0, 0)
}

// A toast is about the meadow that it came up in. Only its own button can take it down early.
task dismiss_toasts {
  restart on game.meadows_opened

  for k in reverse 0..Window.find(".toast button", "").size {
    Window.click_match(".toast button", k)
  }
}

view Page() {
  <main class="dark" on.keydown={keys.press(event)}>
    <Meadow/>
    <Toolbar/>
    <Notebook/>
    <dialog.ConfirmDialog/>
    <toasts.ToastList/>
    <tooltips.Tooltips/>
  </main>
}
