// The relationships that a visitor has identified, and the logging of them. One part of this module
// reads a logbook from saved text, and the other erases it and undoes that.
part logbook/reading, logbook/erasing

import json { Json }
import ./bond { bears_out }
import ./moons { Moon }
import ./record { Record }
import ./sky { earliest_day }
import ./survey { Relationship }
import ./verdict { Doubt }

// `day` is the one that the sky showed. logbook/erasing.stet explains the erasing numbers, here and
// in Logbook.
pub data Entry { relationship: Relationship, day: Int, first_erasing_number: Int? = none }

Entry is Json { first_erasing_number as "first_erased" }

// Other files can't write `entries`, so an entry comes in by `propose` or `from_saved`, or from
// another logbook by `restore`.
pub type Logbook { pub readonly entries: List<Entry>, last_erasing_number: Int? = none }
  // Each pair is logged once, whichever of its moons it was seen from.
  // allow(slow-guard): twelve moons make only 66 pairs.
  claim every later in 0..@entries.size {
    every earlier in 0..later { not is_same_pair(@entries[earlier], @entries[later]) }
  }
  // No moon is paired with itself, and no rhythm is 1:1. No record bears those out, but saved text
  // can say anything.
  // allow(slow-guard): as above.
  claim every entry in @entries { is_possible(entry.relationship) }
  // No entry is from before the earliest moment. There's no latest, since the clock runs on.
  // allow(slow-guard): as above.
  claim every entry in @entries { entry.day >= earliest_day }
  // No method but `erase` and `restore` drops, rewrites or moves an entry. That goes for any method
  // that's added later, too.
  claim every method except [erase, restore] {
    every at, entry in old @entries { @entries.get(at) == entry }
  }

pub Logbook is Json { last_erasing_number as "last_erased" }

fn is_possible(relationship: Relationship) -> Bool {
  if relationship.bond is :rhythm(ratio) and ratio.partner == ratio.home { return false }
  relationship.home != relationship.partner
}

fn is_same_pair(a: Entry, b: Entry) -> Bool {
  pair = (a.relationship.home, a.relationship.partner)
  pair == (b.relationship.home, b.relationship.partner)
    or pair == (b.relationship.partner, b.relationship.home)
}

pub fn Logbook.new() -> Logbook { Logbook { entries: [] } }

spec fn is_borne_out(relationship: Relationship, record: Record) -> Bool {
  bears_out(record.between(relationship.home, relationship.partner), relationship.bond)
}

pub fn Logbook.entry_for(self, a: Moon, b: Moon) -> Entry? {
  @entries.first_where(entry => entry.relationship.joins(a, b))
}

pub type Outcome = credited | already_logged | doubted(Doubt)

pub fn Logbook.propose(edit self, proposed: Relationship, record: Record, day: Int) -> Outcome {
  proved require day >= earliest_day
  spec entry = Entry { relationship: proposed, day }
  spec is_new = every logged in old @entries { not is_same_pair(logged, entry) }
  claim (result is :credited) == (is_new and is_borne_out(proposed, record))
  claim (result is :already_logged) == not is_new
  claim if result is :credited {
    @entries == old @entries + [entry]
  } else {
    identical(self, old self)
  }

  @admit(Entry { relationship: proposed, day }, record)
}

fn Logbook.admit(edit self, entry: Entry, record: Record) -> Outcome {
  proved require entry.day >= earliest_day

  Relationship { home, partner, bond } = entry.relationship
  if @entry_for(home, partner) is not none { return :already_logged }
  if verdict.doubt(record.between(home, partner), bond) is some(doubt) { return :doubted(doubt) }
  @entries.push(entry)
  :credited
}

// Those of `known` that aren't logged yet.
pub fn Logbook.missing(self, known: [Relationship]) -> List<Relationship> {
  claim result == known.filter(relationship => every logged in @entries {
    not is_same_pair(logged, Entry { relationship, day: logged.day })
  })

  known.filter(relationship => @entry_for(relationship.home, relationship.partner) is none)
}
