import ./views/controls { TimeControls }
import ./views/stage { Stage }

view Page() {
  <main class="observatory dark">
    <section class="stage" aria-label="The sky">
      <header><h1>"Stand on Any Moon"</h1></header>
      <div class="window"><Stage/></div>
      <footer><TimeControls/></footer>
    </section>
  </main>
}
