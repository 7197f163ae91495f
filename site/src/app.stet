import ./meadow { Meadow }

view Page() {
  <main class="dark">
    <Meadow/>
  </main>
}
