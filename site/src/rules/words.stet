// How times, distances, relationships and doubts about them are put to the visitor.
import ./bond { Bond, Side }
import ./moons { kilometers_per_unit }
import ./orrery { ticks_per_day }
import ./passes { Way, search_days, search_ticks }
import ./ratio { most_laps }
import ./sky { earliest_day, earliest_tick }
import ./survey { Relationship }
import ./trips
import ./verdict { Doubt }

// As in "155, 08:30", to follow the word "day".
pub fn moment(tick: Int) -> Text {
  minutes = tick % ticks_per_day * 24 * 60 / ticks_per_day
  "{(tick / ticks_per_day).with_commas()}, {(minutes / 60).zero_pad(2)}:{(minutes % 60).zero_pad(2)}"
}

expect moment(155 * 48 + 17) == "155, 08:30" and moment(2000 * 48 - 1) == "1,999, 23:30"

// A length in the sky, to the nearest 1,000 km.
pub fn distance(length: F64) -> Text {
  thousands = (length * kilometers_per_unit / 1000.0).round().to_int_clamped()
  "{(thousands * 1000).with_commas()} km"
}

pub fn range_of_days(latest_day: Int) -> Text {
  "Enter a whole number from {earliest_day} to {trips.last_day(latest_day).with_commas()}."
}

// It names the time, since a running clock leaves that behind.
pub fn no_pass(way: Way, from: Int) -> Text {
  match way {
    :next => "There's no close pass within {search_days} days after day {moment(from)}."
    :previous if from - search_ticks <= earliest_tick =>
      "There's no close pass before day {moment(from)}, back to the earliest moment."
    :previous => "There's no close pass within {search_days} days before day {moment(from)}."
  }
}

pub fn name(bond: Bond) -> Text {
  match bond {
    :horseshoe => "Horseshoe"
    :tadpole(_) => "Tadpole"
    :rhythm(ratio) => "{ratio.label()} rhythm"
  }
}

pub table preposition(side: Side) -> Str {
  :ahead  => "ahead of"
  :behind => "behind"
}

pub fn sentence(relationship: Relationship) -> Text {
  (home, partner) = (relationship.home.title, relationship.partner.title)
  match relationship.bond {
    :horseshoe => "{partner} trades lanes with {home} each time that they meet."
    :tadpole(side) => "{partner} is trapped {preposition(side)} {home}."
    :rhythm(ratio) =>
      "{partner} makes {ratio.partner.with_noun("lap", "laps")} to {home}'s {ratio.home}."
  }
}

pub fn objection(proposed: Relationship, doubt: Doubt) -> Text {
  (home, partner) = (proposed.home.title, proposed.partner.title)
  match doubt {
    :too_short => "They haven't made enough laps for that pattern to have come round three times."
    :they_pass => "{partner} and {home} pass each other, so they don't share an orbit."
    :both_sides => "{partner} comes at {home} from both sides, but a tadpole keeps to one."
    :other_side =>
      "{partner} keeps to the other side of {home}. The moons go round counterclockwise."
    :small_swing => "{partner} doesn't swing far enough there and back for that."
    :same_pace =>
      "Moons that go lap for lap share an orbit, and that's named as a horseshoe or a tadpole."
    :slips => "That beat slips. If they keep a rhythm with both numbers up to {most_laps}, it will level the line."
  }
}

// Where the same thing happens in our own solar system.
pub fn real_example(bond: Bond) -> Str {
  match bond {
    :horseshoe => "Saturn's moons Janus and Epimetheus do this every four years."
    :tadpole(_) => "At Saturn, Telesto rides ahead of Tethys like this, and Calypso behind."
    :rhythm(ratio) => real_rhythm(max(ratio.partner, ratio.home), min(ratio.partner, ratio.home))
  }
}

table real_rhythm(faster: Int, slower: Int) -> Str {
  2 | 1 => "Io and Europa keep this time, and it powers Io's volcanoes."
  3 | 1 => "Asteroids that keep this time with Jupiter are flung out, leaving a gap in the belt."
  3 | 2 => "Neptune and Pluto keep this time, which is why they never meet."
  4 | 3 => "Saturn's moons Titan and Hyperion keep this time."
  5 | 3 => "Where Saturn's rings keep this time with Mimas, they ripple."
  _ | _ => "Rhythms like this one, kept with Janus, raise spiral waves in Saturn's rings."
}
