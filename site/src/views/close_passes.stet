// How near the chosen pair comes, and the jumps from one close pass to another.
import ../rules/moons { Moon }
import ../rules/passes { Pair }
import ../rules/record { days_kept }
import ../rules/words
import ../state/motion
import ../state/observer
import ./trip_button { TripButton }

// The distance between the chosen moons, while the clock rests on a close pass of theirs.
pub live at_hand = if not motion.is_playing and observer.looking.pair() is some((home, partner)) {
  passes.at_hand(motion.sky, Pair(home, partner))
} else {
  none
}

pub view ClosePasses(home: Moon, partner: Moon) {
  live nearest = words.distance(passes.nearest(motion.sky, Pair(home, partner)))

  <section class="passes">
    <h2>"Close passes"</h2>
    <p class="nearest">"The nearest in the last {days_kept} days was " <b>{@nearest}</b> "."</p>
    <p class="no-pass" role="status">
      if motion.refusal is some(:no_pass(pair, way, from)) and pair == Pair(home, partner) {
        {words.no_pass(way, from)}
      }
    </p>
    <TripButton trip={:pass(home, partner, :previous)}>"Previous close pass"</TripButton>
    <TripButton trip={:pass(home, partner, :next)}>"Next close pass"</TripButton>
  </section>
}

pub view PassNotice() {
  <p class="at-pass" role="status">
    if @at_hand is some(apart) { <span>"Close pass: {words.distance(apart)}"</span> }
  </p>
}
