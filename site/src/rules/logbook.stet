// The relationships that a visitor has identified.
import json { Json }
import ./bond { bears_out }
import ./moons { Moon }
import ./record { Record }
import ./survey { Relationship }
import ./verdict { Doubt }

pub data Entry { relationship: Relationship, day: Int }

// Other files can't write `entries`, so an entry comes in by `propose` or `from_saved`, or from
// another logbook by `restore`.
pub type Logbook { pub readonly entries: List<Entry> }
  // Each pair is logged once, whichever of its moons it was seen from.
  // allow(slow-guard): twelve moons make only 66 pairs.
  claim every later in 0..@entries.size {
    every earlier in 0..later { not is_same_pair(@entries[earlier], @entries[later]) }
  }
  // No moon is paired with itself, and no rhythm is 1:1. No record bears those out, but saved text
  // can say anything.
  // allow(slow-guard): as above.
  claim every entry in @entries { is_possible(entry.relationship) }
  // No method drops or rewrites an entry, even one that's added later.
  claim every method {
    every entry in old @entries { @entries.has(entry) }
  }
  // Nor does any move one, except that `restore` puts older entries before them all.
  claim every method except [restore] {
    every at, entry in old @entries { @entries.get(at) == entry }
  }

pub Logbook is Json

fn is_possible(relationship: Relationship) -> Bool {
  if relationship.bond is :rhythm(ratio) and ratio.partner == ratio.home { return false }
  relationship.home != relationship.partner
}

fn is_same_pair(a: Entry, b: Entry) -> Bool {
  pair = (a.relationship.home, a.relationship.partner)
  pair == (b.relationship.home, b.relationship.partner)
    or pair == (b.relationship.partner, b.relationship.home)
}

pub fn Logbook.new() -> Logbook { Logbook { entries: [] } }

// Each entry stays as text at first, so that damage to one can't spoil another.
data SavedList is Json { entries: List<json.RawJson> }

// Reads each entry as a logbook of its own, and gives none for one that no logbook can hold.
fn entries_in(text: Str) -> List<Entry?>? {
  list = try json.try_decode<SavedList>(text)
  list.entries.map(entry => {
    alone = try json.try_decode<Logbook>(json.encode(SavedList { entries: [entry] }))
    alone.entries.first()
  })
}

// What could be kept of a saved logbook, and how many of its entries couldn't.
pub data Salvage { book: Logbook, left_out: Int }

// Saved text may have been written by hand, or when the moons had other orbits.
pub fn from_saved(text: Str, record: Record) -> Salvage? {
  spec saved = entries_in(text)
  claim (result is none) == (saved is none)

  // Nothing false is credited, and nothing true is lost but a repeat.
  claim if saved is some(written) and result is some(salvage) {
    salvage.book.entries == range_list(0, written.size).flat_map(at => kept_at(written, at, record))
  }

  // Nothing goes uncounted.
  claim if saved is some(written) and result is some(salvage) {
    salvage.book.entries.size + salvage.left_out == written.size
  }

  written = try entries_in(text)
  var book = Logbook { entries: [] }
  for at, item in written {
    invariant book.entries == range_list(0, at).flat_map(done => kept_at(written, done, record))
    invariant every entry: Entry {
      is_repeat(written, at, entry, record)
        == any kept in book.entries { is_same_pair(kept, entry) }
    }

    if item is some(entry) { _ = book.admit(entry, record) }
  }

  Salvage { left_out: written.size - book.entries.size, book }
}

// The entry that's written there, if it's the first sound one of its pair.
spec fn kept_at(written: [Entry?], at: Int, record: Record) -> [Entry] {
  if written.get(at) is some(some(entry))
      and is_borne_out(entry.relationship, record)
      and not is_repeat(written, at, entry, record) {
    [entry]
  } else {
    []
  }
}

spec fn is_repeat(written: [Entry?], at: Int, entry: Entry, record: Record) -> Bool {
  any earlier in 0..at {
    written.get(earlier) is some(some(other))
      and is_borne_out(other.relationship, record)
      and is_same_pair(other, entry)
  }
}

spec fn is_borne_out(relationship: Relationship, record: Record) -> Bool {
  bears_out(record.between(relationship.home, relationship.partner), relationship.bond)
}

pub fn Logbook.entry_for(self, a: Moon, b: Moon) -> Entry? {
  @entries.first_where(entry => entry.relationship.joins(a, b))
}

pub type Outcome = credited | already_logged | doubted(Doubt)

pub fn Logbook.propose(edit self, proposed: Relationship, record: Record, day: Int) -> Outcome {
  spec entry = Entry { relationship: proposed, day }
  spec is_new = every logged in old @entries { not is_same_pair(logged, entry) }
  claim (result is :credited) == (is_new and is_borne_out(proposed, record))
  claim (result is :already_logged) == not is_new
  claim if result is :credited {
    @entries == old @entries + [entry]
  } else {
    identical(self, old self)
  }

  @admit(Entry { relationship: proposed, day }, record)
}

fn Logbook.admit(edit self, entry: Entry, record: Record) -> Outcome {
  Relationship { home, partner, bond } = entry.relationship
  if @entry_for(home, partner) is not none { return :already_logged }
  if verdict.doubt(record.between(home, partner), bond) is some(doubt) { return :doubted(doubt) }
  @entries.push(entry)
  :credited
}

// Brings back the entries of an erased logbook, as older than those that were logged since. If a
// pair has been logged again, its newer entry stands.
pub fn Logbook.restore(edit self, erased: Logbook) {
  spec since = old @entries
  claim @entries
    == erased.entries.filter(entry => every newer in since { not is_same_pair(newer, entry) })
      + since

  // What was logged since is still the newest, unchanged and in its order.
  claim @entries.size >= since.size and @entries[@entries.size - since.size..] == since

  // No entry is made up or altered, and she has no erased pair to name again.
  claim every entry in @entries { since.has(entry) or erased.entries.has(entry) }
  claim every lost in erased.entries {
    any entry in @entries { is_same_pair(entry, lost) }
  }

  returning = erased.entries.filter(entry => {
    @entry_for(entry.relationship.home, entry.relationship.partner) is none
  })

  @entries = returning + @entries
}

// Those of `known` that aren't logged yet.
pub fn Logbook.missing(self, known: [Relationship]) -> List<Relationship> {
  claim result == known.filter(relationship => every logged in @entries {
    not is_same_pair(logged, Entry { relationship, day: logged.day })
  })

  known.filter(relationship => @entry_for(relationship.home, relationship.partner) is none)
}
