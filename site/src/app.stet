// The page: the meadow, the tools under it, and the notebook beside it.
import widgets/dialog
import widgets/toasts
import widgets/tooltips
import ./game
import ./keys
import ./meadow { Meadow }
import ./panels/notebook { Notebook }
import ./panels/toolbar { Toolbar }
import ./rules/expedition { Expedition }

// The page makes one Expedition as it opens. No handler or task can make another to replace it.
claim never uses Expedition.new except [game.expedition]

// A round that has begun is only thrown away after the player has said yes.
claim before Expedition.choose_meadow(visit, _) {
  spec used = visit.round.traces.size + visit.round.dams.size + visit.round.holes.size
  spec sketched = visit.sketch.marks.size + visit.sketch.pins.size
  visit.is_revealed() or used + sketched == 0 or dialog.confirm returned true
}

view Page() {
  <main class="dark" on.keydown={keys.press(event)}>
    <Meadow/>
    <Toolbar/>
    <Notebook/>
    <dialog.ConfirmDialog/>
    <toasts.ToastList/>
    <tooltips.Tooltips/>
  </main>
}
