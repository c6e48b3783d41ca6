// Erasing a logbook, and undoing that.
part of logbook

// An erasing takes every entry, so whatever it doesn't take was logged later than all that it does.
// Entries that tie here stay together, in the order of their logbook.
fn Entry.recency(self) -> Int { @first_erased else Int.max_value() }

// Empties the logbook, and returns what `restore` needs to undo that. An erasing is numbered by the
// device's time, so that it follows the others even if what was saved has been lost. But it always
// comes after the last one, since that clock can stand still or be set back.
pub fn Logbook.erase(edit self, now_ms: Int) -> Logbook {
  claim @entries.is_empty()
  claim @last_erased is some(number)
    and number >= now_ms
    and number > (old @last_erased else 0)
    and result.last_erased == number

  // Each entry is handed over in its place, with its name, its day and its first erasing.
  claim result.entries.size == old @entries.size and every at, entry in old @entries {
    result.entries[at] == Entry {
      ..entry,
      first_erased: if entry.first_erased is none { @last_erased } else { entry.first_erased },
    }
  }

  number = max(now_ms, (@last_erased else 0) + 1)
  entries = @entries.map(entry => Entry { ..entry, first_erased: entry.first_erased else number })
  @entries.clear()
  @last_erased = number
  Logbook { entries, last_erased: number }
}

// Brings back the entries of an erased logbook, among those that were logged since and any older
// ones that another tab has brought back. Where both have a pair, its later entry stands.
pub fn Logbook.restore(edit self, erased: Logbook) {
  spec present = old @entries
  spec stay = present.filter(entry => every lost in erased.entries {
    not is_same_pair(lost, entry) or lost.recency() <= entry.recency()
  })

  spec come_back = erased.entries.filter(lost => every entry in present {
    not is_same_pair(entry, lost) or entry.recency() < lost.recency()
  })

  // Just those are listed, from the earliest to the latest, and any that tie keep their order.
  claim every at in 1..@entries.size { @entries[at - 1].recency() <= @entries[at].recency() }
  claim keeps_ties(@entries, come_back + stay, (a, b) => a.recency() < b.recency())

  // What was logged since is never removed or changed, even if it has been erased and come back.
  claim every entry in present {
    @entries.has(entry)
      or entry.first_erased is some(number)
        and any lost in erased.entries { lost.recency() > number }
  }

  // No entry is made up or altered, and she has no pair to name again.
  claim every entry in @entries { present.has(entry) or erased.entries.has(entry) }
  claim every known in present + erased.entries {
    any entry in @entries { is_same_pair(entry, known) }
  }

  returning = erased.entries.filter(lost => {
    @entries.all(entry => not is_same_pair(entry, lost) or entry.recency() < lost.recency())
  })

  staying = @entries.filter(entry => not returning.any(lost => is_same_pair(entry, lost)))
  prove identical(returning, come_back)
  prove identical(staying, stay)
  spec joined = returning + staying
  prove every later in 0..joined.size {
    every earlier in 0..later { not is_same_pair(joined[earlier], joined[later]) }
  }

  @entries = (returning + staying).sorted_by(entry => entry.recency())
  proof permutation_all_pairs(joined, @entries, (a, b) => not is_same_pair(a, b))
  if erased.last_erased is some(number) { @last_erased = max(@last_erased else 0, number) }
}
