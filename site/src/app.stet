import widgets/toasts
import ./meadow { Meadow }
import ./panels/toolbar { Toolbar }

view Page() {
  <main class="dark">
    <Meadow/>
    <Toolbar/>
    <toasts.ToastList/>
  </main>
}
