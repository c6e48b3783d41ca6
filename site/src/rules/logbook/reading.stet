// Reading a logbook from saved text, and keeping what can be kept of a damaged one.
part of logbook

// Each entry stays as text at first, so that damage to one can't spoil another.
data SavedList is Json { entries: List<json.RawJson> }

// If this is damaged it's passed over, and the next erasing is numbered by the clock alone.
data SavedErasing is Json { last_erased: Size }

// Reads each entry as a logbook of its own, and gives none for one that no logbook can hold.
fn entries_in(text: Str) -> List<Entry?>? {
  list = try json.try_decode<SavedList>(text)
  list.entries.map(entry => {
    alone = try json.try_decode<Logbook>(json.encode(SavedList { entries: [entry] }))
    alone.entries.first()
  })
}

// What could be kept of a saved logbook, and how many of its entries couldn't.
pub data Salvage { book: Logbook, left_out: Int }

// Saved text may have been written by hand, or when the moons had other orbits.
pub fn from_saved(text: Str, record: Record) -> Salvage? {
  spec saved = entries_in(text)
  claim (result is none) == (saved is none)

  // Nothing false is credited, and nothing true is lost but a repeat.
  claim if saved is some(written) and result is some(salvage) {
    salvage.book.entries == range_list(0, written.size).flat_map(at => kept_at(written, at, record))
  }

  // Nothing goes uncounted.
  claim if saved is some(written) and result is some(salvage) {
    salvage.book.entries.size + salvage.left_out == written.size
  }

  written = try entries_in(text)
  last_erasing_number = json.try_decode<SavedErasing>(text)?.last_erased
  var book = Logbook { entries: [], last_erasing_number }
  for at, item in written {
    invariant book.entries == range_list(0, at).flat_map(done => kept_at(written, done, record))
    invariant every entry: Entry {
      is_repeat(written, at, entry, record)
        == any kept in book.entries { is_same_pair(kept, entry) }
    }

    if item is some(entry) { _ = book.admit(entry, record) }
  }

  Salvage { left_out: written.size - book.entries.size, book }
}

// The entry that's written there, if it's the first sound one of its pair.
spec fn kept_at(written: [Entry?], at: Int, record: Record) -> [Entry] {
  if written.get(at) is some(some(entry))
      and is_borne_out(entry.relationship, record)
      and not is_repeat(written, at, entry, record) {
    [entry]
  } else {
    []
  }
}

spec fn is_repeat(written: [Entry?], at: Int, entry: Entry, record: Record) -> Bool {
  any earlier in 0..at {
    written.get(earlier) is some(some(other))
      and is_borne_out(other.relationship, record)
      and is_same_pair(other, entry)
  }
}
