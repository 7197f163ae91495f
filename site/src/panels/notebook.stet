// The panel beside the meadow.
import ./marks { Marks }
import ./readings { FieldGuide, Readings }
import ../game

pub view Notebook() {
  <aside aria-label="Field notebook">
    <header>
      <hgroup>
        <h1>"Follow the " <em>"Green"</em> " Dye"</h1>
        <p class="muted">{game.level.title}</p>
      </hgroup>
    </header>
    <div class="pages">
      <FieldGuide/>
      <Readings/>
      <Marks/>
    </div>
  </aside>
}
