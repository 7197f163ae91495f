import widgets/dialog
import widgets/toasts
import ./panels/notebook { Notebook }
import ./meadow { Meadow }
import ./panels/toolbar { Toolbar }

view Page() {
  <main class="dark">
    <Meadow/>
    <Toolbar/>
    <Notebook/>
    <dialog.ConfirmDialog/>
    <toasts.ToastList/>
  </main>
}
