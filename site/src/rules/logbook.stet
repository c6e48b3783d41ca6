// The relationships that a visitor has identified.
import json { Json }
import ./bond { bears_out }
import ./moons { Moon }
import ./record { Record }
import ./sky { earliest_day }
import ./survey { Relationship }
import ./verdict { Doubt }

// `first_erased` is the number of the first erasing that took the entry, if any has.
pub data Entry { relationship: Relationship, day: Int, first_erased: Int? = none }

// An erasing takes every entry, so whatever it doesn't take was logged later than all that it does.
// Entries that tie here stay together, in the order of their logbook.
fn Entry.recency(self) -> Int { @first_erased else Int.max_value() }

// Other files can't write `entries`, so an entry comes in by `propose` or `from_saved`, or from
// another logbook by `restore`. `last_erased` is the number of the latest erasing, in any tab.
pub type Logbook { pub readonly entries: List<Entry>, last_erased: Int? = none }
  // Each pair is logged once, whichever of its moons it was seen from.
  // allow(slow-guard): twelve moons make only 66 pairs.
  claim every later in 0..@entries.size {
    every earlier in 0..later { not is_same_pair(@entries[earlier], @entries[later]) }
  }
  // No moon is paired with itself, and no rhythm is 1:1. No record bears those out, but saved text
  // can say anything.
  // allow(slow-guard): as above.
  claim every entry in @entries { is_possible(entry.relationship) }
  // No entry is from before the earliest moment. There's no latest, since the clock runs on.
  // allow(slow-guard): as above.
  claim every entry in @entries { entry.day >= earliest_day }
  // No other method drops, rewrites or moves an entry, even one that's added later.
  claim every method except [erase, restore] {
    every at, entry in old @entries { @entries.get(at) == entry }
  }

pub Logbook is Json

fn is_possible(relationship: Relationship) -> Bool {
  if relationship.bond is :rhythm(ratio) and ratio.partner == ratio.home { return false }
  relationship.home != relationship.partner
}

fn is_same_pair(a: Entry, b: Entry) -> Bool {
  pair = (a.relationship.home, a.relationship.partner)
  pair == (b.relationship.home, b.relationship.partner)
    or pair == (b.relationship.partner, b.relationship.home)
}

pub fn Logbook.new() -> Logbook { Logbook { entries: [] } }

// Each entry stays as text at first, so that damage to one can't spoil another.
data SavedList is Json { entries: List<json.RawJson> }

// If this is damaged it's passed over, and the next erasing is numbered by the clock alone.
data SavedErasing is Json { last_erased: Size }

// Reads each entry as a logbook of its own, and gives none for one that no logbook can hold.
fn entries_in(text: Str) -> List<Entry?>? {
  list = try json.try_decode<SavedList>(text)
  list.entries.map(entry => {
    alone = try json.try_decode<Logbook>(json.encode(SavedList { entries: [entry] }))
    alone.entries.first()
  })
}

// What could be kept of a saved logbook, and how many of its entries couldn't.
pub data Salvage { book: Logbook, left_out: Int }

// Saved text may have been written by hand, or when the moons had other orbits.
pub fn from_saved(text: Str, record: Record) -> Salvage? {
  spec saved = entries_in(text)
  claim (result is none) == (saved is none)

  // Nothing false is credited, and nothing true is lost but a repeat.
  claim if saved is some(written) and result is some(salvage) {
    salvage.book.entries == range_list(0, written.size).flat_map(at => kept_at(written, at, record))
  }

  // Nothing goes uncounted.
  claim if saved is some(written) and result is some(salvage) {
    salvage.book.entries.size + salvage.left_out == written.size
  }

  written = try entries_in(text)
  var book = Logbook { entries: [], last_erased: json.try_decode<SavedErasing>(text)?.last_erased }
  for at, item in written {
    invariant book.entries == range_list(0, at).flat_map(done => kept_at(written, done, record))
    invariant every entry: Entry {
      is_repeat(written, at, entry, record)
        == any kept in book.entries { is_same_pair(kept, entry) }
    }

    if item is some(entry) { _ = book.admit(entry, record) }
  }

  Salvage { left_out: written.size - book.entries.size, book }
}

// The entry that's written there, if it's the first sound one of its pair.
spec fn kept_at(written: [Entry?], at: Int, record: Record) -> [Entry] {
  if written.get(at) is some(some(entry))
      and is_borne_out(entry.relationship, record)
      and not is_repeat(written, at, entry, record) {
    [entry]
  } else {
    []
  }
}

spec fn is_repeat(written: [Entry?], at: Int, entry: Entry, record: Record) -> Bool {
  any earlier in 0..at {
    written.get(earlier) is some(some(other))
      and is_borne_out(other.relationship, record)
      and is_same_pair(other, entry)
  }
}

spec fn is_borne_out(relationship: Relationship, record: Record) -> Bool {
  bears_out(record.between(relationship.home, relationship.partner), relationship.bond)
}

pub fn Logbook.entry_for(self, a: Moon, b: Moon) -> Entry? {
  @entries.first_where(entry => entry.relationship.joins(a, b))
}

pub type Outcome = credited | already_logged | doubted(Doubt)

pub fn Logbook.propose(edit self, proposed: Relationship, record: Record, day: Int) -> Outcome {
  proved require day >= earliest_day
  spec entry = Entry { relationship: proposed, day }
  spec is_new = every logged in old @entries { not is_same_pair(logged, entry) }
  claim (result is :credited) == (is_new and is_borne_out(proposed, record))
  claim (result is :already_logged) == not is_new
  claim if result is :credited {
    @entries == old @entries + [entry]
  } else {
    identical(self, old self)
  }

  @admit(Entry { relationship: proposed, day }, record)
}

fn Logbook.admit(edit self, entry: Entry, record: Record) -> Outcome {
  proved require entry.day >= earliest_day

  Relationship { home, partner, bond } = entry.relationship
  if @entry_for(home, partner) is not none { return :already_logged }
  if verdict.doubt(record.between(home, partner), bond) is some(doubt) { return :doubted(doubt) }
  @entries.push(entry)
  :credited
}

// Empties the logbook, and returns what `restore` needs to undo that. An erasing is numbered by the
// device's time, so that it follows the others even if what was saved has been lost. But it always
// comes after the last one, since that clock can stand still or be set back.
pub fn Logbook.erase(edit self, now_ms: Int) -> Logbook {
  claim @entries.is_empty()
  claim @last_erased is some(number)
    and number >= now_ms
    and number > (old @last_erased else 0)
    and result.last_erased == number

  // Each entry is handed over in its place, with its name, its day and its first erasing.
  claim result.entries.size == old @entries.size and every at, entry in old @entries {
    result.entries[at] == Entry {
      ..entry,
      first_erased: if entry.first_erased is none { @last_erased } else { entry.first_erased },
    }
  }

  number = max(now_ms, (@last_erased else 0) + 1)
  entries = @entries.map(entry => Entry { ..entry, first_erased: entry.first_erased else number })
  @entries.clear()
  @last_erased = number
  Logbook { entries, last_erased: number }
}

// Brings back the entries of an erased logbook, among those that were logged since and any older
// ones that another tab has brought back. Where both have a pair, its later entry stands.
pub fn Logbook.restore(edit self, erased: Logbook) {
  spec present = old @entries
  spec stay = present.filter(entry => every lost in erased.entries {
    not is_same_pair(lost, entry) or lost.recency() <= entry.recency()
  })

  spec come_back = erased.entries.filter(lost => every entry in present {
    not is_same_pair(entry, lost) or entry.recency() < lost.recency()
  })

  // Just those are listed, from the earliest to the latest, and any that tie keep their order.
  claim every at in 1..@entries.size { @entries[at - 1].recency() <= @entries[at].recency() }
  claim keeps_ties(@entries, come_back + stay, (a, b) => a.recency() < b.recency())

  // What was logged since is never removed or changed, even if it has been erased and come back.
  claim every entry in present {
    @entries.has(entry)
      or entry.first_erased is some(number)
        and any lost in erased.entries { lost.recency() > number }
  }

  // No entry is made up or altered, and she has no pair to name again.
  claim every entry in @entries { present.has(entry) or erased.entries.has(entry) }
  claim every known in present + erased.entries {
    any entry in @entries { is_same_pair(entry, known) }
  }

  returning = erased.entries.filter(lost => {
    @entries.all(entry => not is_same_pair(entry, lost) or entry.recency() < lost.recency())
  })

  staying = @entries.filter(entry => not returning.any(lost => is_same_pair(entry, lost)))
  prove identical(returning, come_back)
  prove identical(staying, stay)
  spec joined = returning + staying
  prove every later in 0..joined.size {
    every earlier in 0..later { not is_same_pair(joined[earlier], joined[later]) }
  }

  @entries = (returning + staying).sorted_by(entry => entry.recency())
  proof permutation_all_pairs(joined, @entries, (a, b) => not is_same_pair(a, b))
  if erased.last_erased is some(number) { @last_erased = max(@last_erased else 0, number) }
}

// Those of `known` that aren't logged yet.
pub fn Logbook.missing(self, known: [Relationship]) -> List<Relationship> {
  claim result == known.filter(relationship => every logged in @entries {
    not is_same_pair(logged, Entry { relationship, day: logged.day })
  })

  known.filter(relationship => @entry_for(relationship.home, relationship.partner) is none)
}
