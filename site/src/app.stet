import widgets/dialog
import ./rules/gravity
import ./rules/logbook { Logbook }
import ./rules/sky
import ./state/discoveries
import ./state/motion
import ./time_controls { TimeControls }
import ./views/caption { Caption, ViewOptions }
import ./views/controls { ModeControls }
import ./views/desk { Desk }
import ./views/stage { Stage }

// Changing the viewpoint never changes the motion. Only the clock and a trip move the sky, and only
// the time controls change the clock or call for a trip. package.stet rules out other ways in, and
// keeps the viewpoint from them all.
claim never uses gravity.step except [
  sky.Sky.new,
  sky.Sky.go_to,
  sky.Sky.prepare,
  sky.Sky.look_ahead,
]

claim never uses sky.Sky.run except [motion.run]
claim never uses sky.Sky.go_to except [motion.run, motion.journey]
claim never uses motion.set_speed except [TimeControls]
claim never uses motion.play_or_pause except [TimeControls]
claim never uses motion.turn_around except [TimeControls]
claim never uses motion.travel except [TimeControls]

// The logbook changes only by a proposal, by erasing it, or by undoing that.
claim never uses Storage.set except [discoveries.propose, discoveries.erase, discoveries.undo_erase]

// A new logbook is made only to stand in while there's no saved one that can be read.
claim never uses Logbook.new except [discoveries.saved]

// Only erasing empties a logbook. A proposal doesn't, and nor does an undo.
claim never uses Logbook.erase except [discoveries.erase]

// Every proposal is judged by the sky's record as it is then, and is dated that day.
claim before Logbook.propose(_, _, record, day) {
  any discoveries.current_evidence returned evidence { evidence == (record, day) }
}

// The logbook is never erased unasked.
claim before discoveries.erase() { dialog.confirm returned true }

view Page() {
  <main class="observatory dark">
    <section class="stage" aria-label="The sky">
      // This takes the focus when the caption's button goes.
      <header tabindex="-1"><h1>"Stand on Any Moon"</h1><Caption/></header>
      <div class="window"><Stage/><ViewOptions/></div>
      <footer><ModeControls/><TimeControls/></footer>
    </section>
    <Desk/>
    <dialog.ConfirmDialog/>
  </main>
}
