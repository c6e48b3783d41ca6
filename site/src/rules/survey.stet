// Tries every name on every pair, so that the page can say how much there is to find.
import ./bond { Bond, bears_out, converse_is_borne_out, converse_of, is_converse }
import ./moons { Moon }
import ./ratio { Ratio, are_coprime, most_laps }
import ./record { Record }
import ./verdict

// What `partner` does, as seen from `home`.
pub data Relationship { home: Moon, partner: Moon, bond: Bond }

pub fn Relationship.involves(self, moon: Moon) -> Bool { @home == moon or @partner == moon }

pub fn Relationship.joins(self, a: Moon, b: Moon) -> Bool {
  (@home == a and @partner == b) or (@home == b and @partner == a)
}

// Each pair is listed once, as seen from its outer moon.
pub fn relationships_in(record: Record) -> List<Relationship> {
  claim every found in result {
    bears_out(record.between(found.home, found.partner), found.bond)
  }

  claim every later, found in result {
    every earlier in 0..later { not result[earlier].joins(found.home, found.partner) }
  }

  // Nobody can be credited with a pair that the total and the leads have left out.
  claim every home: Moon {
    every partner: Moon { is_surveyed(record, result, home, partner) }
  }

  names = every_bond()
  var found = List<Relationship>()
  for position, home in Moon.all {
    invariant every listed in found { is_done(listed.home, listed.partner, position, 0) }

    for at, partner in Moon.all[..position] {
      invariant every listed in found { is_done(listed.home, listed.partner, position, at) }
      invariant every outer: Moon {
        every inner: Moon {
          if is_done(outer, inner, position, at) { is_surveyed(record, found, outer, inner) }
        }
      }

      readings = record.between(home, partner)
      bond = names.first_where(name => verdict.doubt(readings, name) is none) else continue
      found.push(Relationship { home, partner, bond })
    }
  }

  prove every home: Moon {
    every partner: Moon { is_surveyed(record, found, home, partner) }
  } by {
    one_side_is_enough(record, found, home, partner)
  }

  found
}

// If the record bears out any name from `home`, the pair is listed.
spec fn is_surveyed(record: Record, found: [Relationship], home: Moon, partner: Moon) -> Bool {
  (any listed in found { listed.joins(home, partner) })
    or every name: Bond { not bears_out(record.between(home, partner), name) }
}

// Whether the survey has tried a pair, by the time that it reaches these two places in `Moon.all`.
spec fn is_done(outer: Moon, inner: Moon, position: Int, at: Int) -> Bool {
  Int(inner) < Int(outer)
    and (Int(outer) < position or (Int(outer) == position and Int(inner) < at))
}

fn every_bond() -> List<Bond> {
  claim every name: Bond { result.has(name) }

  var bonds: List<Bond> = [:horseshoe, :tadpole(:ahead), :tadpole(:behind)]
  for partner in 1..=most_laps {
    invariant every name: Bond {
      bonds.has(name) or (name is :rhythm(ratio) and ratio.partner >= partner)
    }

    for home in 1..=most_laps {
      invariant every name: Bond {
        bonds.has(name)
          or (name is :rhythm(ratio)
            and (ratio.partner > partner or (ratio.partner == partner and ratio.home >= home)))
      }

      if are_coprime(partner, home) { bonds.push(:rhythm(Ratio(partner, home))) }
    }
  }

  bonds
}

// A pair gets the matching verdict from either of its moons, so the survey need only try one.
pub proof fn either_moon_agrees(record: Record, a: Moon, b: Moon, from_a: Bond, from_b: Bond) {
  require is_converse(from_a, from_b)
  claim bears_out(record.between(a, b), from_a) == bears_out(record.between(b, a), from_b)

  (seen_from_a, seen_from_b) = (record.between(a, b), record.between(b, a))
  if bears_out(seen_from_a, from_a) {
    converse_is_borne_out(seen_from_a, from_a, seen_from_b, from_b)
  }

  if bears_out(seen_from_b, from_b) {
    converse_is_borne_out(seen_from_b, from_b, seen_from_a, from_a)
  }
}

proof fn one_side_is_enough(record: Record, found: [Relationship], home: Moon, partner: Moon) {
  claim if home == partner or is_surveyed(record, found, partner, home) {
    is_surveyed(record, found, home, partner)
  }

  prove every name: Bond {
    bears_out(record.between(home, partner), name)
      == bears_out(record.between(partner, home), converse_of(name))
  } by {
    either_moon_agrees(record, home, partner, name, converse_of(name))
  }
}
