// The relationships that two moons can have, and what each one means for the angles between them.
import ./ratio { Laps, Ratio, lowest_terms_are_unique }

// These are all in degrees.
pub const turn = 360
pub const half_turn = 180
pub const horseshoe_swing = 270
pub const tadpole_swing = 10

// A pattern has to come round this many times before it counts.
pub const least_repeats = 3

pub type Side = ahead | behind

// What the partner does, as seen from the home moon.
pub type Bond = horseshoe | tadpole(Side) | rhythm(Ratio)

// How far round the planet each moon has gone at one moment, in degrees. These don't wrap at 360,
// so a lap can't be lost between two readings.
pub data Reading { home: Int, partner: Int }

// What it means for a record to bear a relationship out. verdict.stet is proved to agree with it.
pub spec fn bears_out(readings: [Reading], bond: Bond) -> Bool {
  gaps = gaps_of(readings)
  match bond {
    :horseshoe => covers(readings, 1, 1) and never_pass(gaps) and swings(gaps, horseshoe_swing)
    :tadpole(side) => covers(readings, 1, 1)
      and never_pass(gaps)
      and keeps_to(gaps, side)
      and swings(gaps, tadpole_swing)
    :rhythm(ratio) => ratio.partner != ratio.home
      and covers(readings, ratio.partner, ratio.home)
      and keep_time(readings, ratio)
  }
}

// The moons have done something that this relationship forbids, which more readings can't undo.
pub spec fn rules_out(readings: [Reading], bond: Bond) -> Bool {
  gaps = gaps_of(readings)
  match bond {
    :horseshoe => not never_pass(gaps)
    :tadpole(side) => not never_pass(gaps) or not keeps_to(gaps, side)
    :rhythm(ratio) => not keep_time(readings, ratio)
  }
}

spec fn gaps_of(readings: [Reading]) -> [Int] {
  readings.map(reading => reading.partner - reading.home)
}

// The record is long enough for a pattern of this many laps to have repeated.
spec fn covers(readings: [Reading], partner_laps: Int, home_laps: Int) -> Bool {
  partner_travel(readings) >= least_repeats * partner_laps * turn
    and home_travel(readings) >= least_repeats * home_laps * turn
}

spec fn partner_travel(readings: [Reading]) -> Int {
  if readings.is_empty() { 0 } else { readings[readings.size - 1].partner - readings[0].partner }
}

spec fn home_travel(readings: [Reading]) -> Int {
  if readings.is_empty() { 0 } else { readings[readings.size - 1].home - readings[0].home }
}

// Neither moon draws level with the other.
spec fn never_pass(gaps: [Int]) -> Bool {
  every gap in gaps {
    gap.floor_mod(turn) != 0 and gap.floor_div(turn) == gaps[0].floor_div(turn)
  }
}

spec fn keeps_to(gaps: [Int], side: Side) -> Bool {
  every gap in gaps {
    if side == :ahead { gap.floor_mod(turn) < half_turn } else { gap.floor_mod(turn) > half_turn }
  }
}

// The gap both grows and shrinks by this much, which a moon that's only drifting by can't do.
spec fn swings(gaps: [Int], degrees: Int) -> Bool {
  grows(gaps, degrees) and shrinks(gaps, degrees)
}

pub spec fn grows(gaps: [Int], degrees: Int) -> Bool {
  any later in 0..gaps.size {
    any earlier in 0..later { gaps[later] - gaps[earlier] >= degrees }
  }
}

pub spec fn shrinks(gaps: [Int], degrees: Int) -> Bool {
  any later in 0..gaps.size {
    any earlier in 0..later { gaps[earlier] - gaps[later] >= degrees }
  }
}

// Between any two readings, the laps that the moons make are in the ratio, to within one turn.
spec fn keep_time(readings: [Reading], ratio: Ratio) -> Bool {
  every a in readings {
    every b in readings { beat(a, ratio) - beat(b, ratio) < turn }
  }
}

spec fn beat(reading: Reading, ratio: Ratio) -> Int {
  ratio.home * reading.partner - ratio.partner * reading.home
}

// One record can't be read in two ways, so a wrong name is never credited beside the right one.
pub proof fn only_one_is_borne_out(readings: [Reading], bond: Bond, other: Bond) {
  require bears_out(readings, bond) and bears_out(readings, other)
  claim bond == other

  // A name fixes how fast the partner goes, compared with the home moon.
  fixes_the_pace(readings, bond)

  // So does the other, and two different paces would be over a turn apart after three repeats.
  fixes_the_pace(readings, other)
  (a, b) = (pace(bond), pace(other))
  lowest_terms_are_unique(a.0, a.1, b.0, b.1)
}

// The partner's laps and the home moon's.
spec fn pace(bond: Bond) -> (Laps, Laps) {
  if bond is :rhythm(ratio) { (ratio.partner, ratio.home) } else { (1, 1) }
}

proof fn fixes_the_pace(readings: [Reading], bond: Bond) {
  require bears_out(readings, bond)
  claim -turn
    < pace(bond).1 * partner_travel(readings) - pace(bond).0 * home_travel(readings)
    < turn
}

// The same relationship, as it's named from the other moon.
pub spec fn is_converse(bond: Bond, other: Bond) -> Bool {
  match bond {
    :horseshoe => other is :horseshoe
    :tadpole(side) => other is :tadpole(other_side) and other_side != side
    :rhythm(ratio) =>
      other is :rhythm(inverse) and inverse.partner == ratio.home and inverse.home == ratio.partner
  }
}

// Every name has one.
pub spec fn converse_of(bond: Bond) -> Bond {
  claim is_converse(bond, result)

  match bond {
    :horseshoe => :horseshoe
    :tadpole(side) => :tadpole(if side == :ahead { :behind } else { :ahead })
    :rhythm(ratio) => :rhythm(Ratio(ratio.home, ratio.partner))
  }
}

// The same readings, as they're taken from the other moon.
pub spec fn are_swapped(readings: [Reading], others: [Reading]) -> Bool {
  readings.size == others.size and every at, reading in readings {
    others[at].home == reading.partner and others[at].partner == reading.home
  }
}

pub proof fn converse_is_borne_out(
  readings: [Reading],
  bond: Bond,
  swapped: [Reading],
  converse: Bond,
) {
  require are_swapped(readings, swapped) and is_converse(bond, converse)
  require bears_out(readings, bond)
  claim bears_out(swapped, converse)
}
