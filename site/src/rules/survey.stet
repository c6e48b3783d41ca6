// Tries every name on every pair, so that the page can say how much there is to find.
import ./bond { Bond, bears_out, converse_is_borne_out, is_converse }
import ./moons { Moon }
import ./ratio { Ratio, are_coprime, most_laps }
import ./record { Record }
import ./verdict

// What `partner` does, as seen from `home`.
pub data Relationship { home: Moon, partner: Moon, bond: Bond }

pub fn Relationship.involves(self, moon: Moon) -> Bool { @home == moon or @partner == moon }

pub fn Relationship.joins(self, a: Moon, b: Moon) -> Bool {
  (@home == a and @partner == b) or (@home == b and @partner == a)
}

// Each pair is listed once, as seen from its outer moon.
pub fn relationships_in(record: Record) -> List<Relationship> {
  names = every_bond()
  var found = List<Relationship>()
  for position, home in Moon.all {
    for partner in Moon.all[..position] {
      readings = record.between(home, partner)
      bond = names.first_where(name => verdict.doubt(readings, name) is none) else continue
      found.push(Relationship { home, partner, bond })
    }
  }

  found
}

fn every_bond() -> List<Bond> {
  var bonds: List<Bond> = [:horseshoe, :tadpole(:ahead), :tadpole(:behind)]
  for partner in 1..=most_laps {
    for home in 1..=most_laps {
      if are_coprime(partner, home) { bonds.push(:rhythm(Ratio(partner, home))) }
    }
  }

  bonds
}

// A pair gets the matching verdict from either of its moons, so the survey need only try one.
pub proof fn either_moon_agrees(record: Record, a: Moon, b: Moon, from_a: Bond, from_b: Bond) {
  require is_converse(from_a, from_b)
  claim bears_out(record.between(a, b), from_a) == bears_out(record.between(b, a), from_b)

  (seen_from_a, seen_from_b) = (record.between(a, b), record.between(b, a))
  if bears_out(seen_from_a, from_a) {
    converse_is_borne_out(seen_from_a, from_a, seen_from_b, from_b)
  }

  if bears_out(seen_from_b, from_b) {
    converse_is_borne_out(seen_from_b, from_b, seen_from_a, from_a)
  }
}
