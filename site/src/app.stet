import widgets/dialog
import ./state/discoveries
import ./views/caption { Caption, ViewOptions }
import ./views/controls { ModeControls, TimeControls }
import ./views/desk { Desk }
import ./views/stage { Stage }

claim before discoveries.erase() { dialog.confirm returned true }

view Page() {
  <main class="observatory dark">
    <section class="stage" aria-label="The sky">
      <header><h1>"Stand on Any Moon"</h1><Caption/></header>
      <div class="window"><Stage/><ViewOptions/></div>
      <footer><ModeControls/><TimeControls/></footer>
    </section>
    <Desk/>
    <dialog.ConfirmDialog/>
  </main>
}
