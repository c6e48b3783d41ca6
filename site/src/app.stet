import ./views/caption { Caption, ViewOptions }
import ./views/controls { ModeControls, TimeControls }
import ./views/observe { Observe }
import ./views/stage { Stage }

view Page() {
  <main class="observatory dark">
    <section class="stage" aria-label="The sky">
      <header><h1>"Stand on Any Moon"</h1><Caption/></header>
      <div class="window"><Stage/><ViewOptions/></div>
      <footer><ModeControls/><TimeControls/></footer>
    </section>
    <aside class="desk"><div class="leaf"><Observe/></div></aside>
  </main>
}
