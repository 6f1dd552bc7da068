import ./views/chord_card { ChordCard }
import ./views/pegboard { Pegboard }

view Page() {
  <main class="workbench dark">
    <header>
      <h1>"Rubber Band Pegboard"</h1>
    </header>
    <div class="stack">
      <Pegboard/>
    </div>
    <aside class="stack">
      <ChordCard/>
    </aside>
  </main>
}
