// Holds a proposed relationship against the recorded angles.
import ./bond {
  Bond, Reading, Side, bears_out, grows, half_turn, horseshoe_swing, least_repeats, rules_out,
  shrinks, tadpole_swing, turn,
}
import ./ratio { Laps, Ratio }

// Why the record doesn't bear a relationship out.
pub type Doubt = too_short | they_pass | both_sides | other_side | small_swing | same_pace | slips

// Returns none if the readings bear the relationship out.
pub fn doubt(readings: [Reading], proposed: Bond) -> Doubt? {
  claim (result is none) == bears_out(readings, proposed)

  // Nobody is left waiting for more laps when the name is already known to be wrong.
  claim if result == :too_short { not rules_out(readings, proposed) }

  match proposed {
    :horseshoe => doubt_horseshoe(readings)
    :tadpole(side) => doubt_tadpole(readings, side)
    :rhythm(ratio) => doubt_rhythm(readings, ratio)
  }
}

fn doubt_horseshoe(readings: [Reading]) -> Doubt? {
  gaps = gaps_in(readings)
  if do_pass(gaps) { return :they_pass }
  if not is_long_enough(readings, 1, 1) { return :too_short }
  if not does_swing(gaps, horseshoe_swing) { return :small_swing }
  none
}

fn doubt_tadpole(readings: [Reading], side: Side) -> Doubt? {
  gaps = gaps_in(readings)
  if do_pass(gaps) { return :they_pass }
  if not gaps.all(gap => is_on(side, gap)) {
    return if gaps.any(gap => is_on(side, gap)) { :both_sides } else { :other_side }
  }

  if not is_long_enough(readings, 1, 1) { return :too_short }
  if not does_swing(gaps, tadpole_swing) { return :small_swing }
  none
}

fn doubt_rhythm(readings: [Reading], ratio: Ratio) -> Doubt? {
  if ratio.partner == ratio.home { return :same_pace }
  if spread(beats_in(readings, ratio)) >= turn { return :slips }
  if not is_long_enough(readings, ratio.partner, ratio.home) { return :too_short }
  none
}

// How far the partner is ahead of the home moon at each reading.
pub fn gaps_in(readings: [Reading]) -> List<Int> {
  readings.map(reading => reading.partner - reading.home)
}

// The angle that stands still if the moons keep this rhythm, and otherwise runs away.
pub fn beats_in(readings: [Reading], ratio: Ratio) -> List<Int> {
  readings.map(reading => ratio.home * reading.partner - ratio.partner * reading.home)
}

pub fn spread(angles: [Int]) -> Int { (angles.max() else return 0) - (angles.min() else return 0) }

pub fn do_pass(gaps: [Int]) -> Bool {
  gaps.any(gap => gap.floor_mod(turn) == 0 or gap.floor_div(turn) != gaps[0].floor_div(turn))
}

fn is_long_enough(readings: [Reading], partner_laps: Laps, home_laps: Laps) -> Bool {
  first = readings.first() else return false
  last = readings.last() else return false
  (last.partner - first.partner) / turn >= least_repeats * partner_laps
    and (last.home - first.home) / turn >= least_repeats * home_laps
}

fn is_on(side: Side, gap: Int) -> Bool {
  match side {
    :ahead => gap.floor_mod(turn) < half_turn
    :behind => gap.floor_mod(turn) > half_turn
  }
}

fn does_swing(gaps: [Int], degrees: Int) -> Bool {
  require degrees > 0
  claim result == (grows(gaps, degrees) and shrinks(gaps, degrees))

  var lowest = 0, highest = 0, has_grown = false, has_shrunk = false
  for at, gap in gaps {
    invariant 0 <= lowest <= max(at - 1, 0) and 0 <= highest <= max(at - 1, 0)
    invariant every i in 0..at { gaps[lowest] <= gaps[i] <= gaps[highest] }

    // Each flag says whether the gaps so far have moved that far in its direction.
    invariant has_grown == any j in 0..at {
      any i in 0..j { gaps[j] - gaps[i] >= degrees }
    }

    invariant has_shrunk == any j in 0..at {
      any i in 0..j { gaps[i] - gaps[j] >= degrees }
    }

    if gap < gaps[lowest] { lowest = at }
    if gap > gaps[highest] { highest = at }
    if gap - gaps[lowest] >= degrees { has_grown = true }
    if gaps[highest] - gap >= degrees { has_shrunk = true }
  }

  has_grown and has_shrunk
}
