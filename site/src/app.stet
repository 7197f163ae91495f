// The page: the meadow, the tools under it, and the notebook beside it.
import widgets/dialog
import widgets/toasts
import widgets/tooltips
import ./keys
import ./meadow { Meadow }
import ./panels/notebook { Notebook }
import ./panels/toolbar { Toolbar }

view Page() {
  <main class="dark" on.keydown={keys.press(event)}>
    <Meadow/>
    <Toolbar/>
    <Notebook/>
    <dialog.ConfirmDialog/>
    <toasts.ToastList/>
    <tooltips.Tooltips/>
  </main>
}
