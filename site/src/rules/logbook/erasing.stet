// Erasing a logbook, and undoing that.
//
// A logbook lists its entries in the order of logging, and an undo has to keep it so, whichever tab
// undoes first. An entry's day is no guide, since she can travel in time. So erasings are numbered:
//
// - A logbook's `last_erasing_number` is that of its latest erasing, in any tab.
// - The next erasing's number is the device's time, so that it follows the others even if what was
//   saved has been lost. But it's always above the last, since that clock can stop or be set back.
// - An entry's `first_erasing_number` is that of the first erasing that took it, if any has.
//
// An erasing takes every entry, so whatever it doesn't take was logged later than all that it does.
// So an entry with a higher number was logged later, and one with no number is later still. Entries
// that tie come from the same logbook, which has them in order already.
part of logbook

const never_erased = Int.max_value()

// Of two entries, the one with the higher rank was logged later.
fn Entry.logging_rank(self) -> Int { @first_erasing_number else never_erased }

// Empties the logbook, and returns what `restore` needs to undo that.
pub fn Logbook.erase(edit self, now_ms: Int) -> Logbook {
  claim @entries.is_empty()
  claim @last_erasing_number is some(number)
    and number >= now_ms
    and number > (old @last_erasing_number else 0)
    and result.last_erasing_number == number

  // Each entry is handed over in its place, with its name, its day and its first erasing.
  claim result.entries.size == old @entries.size and every at, entry in old @entries {
    result.entries[at] == Entry {
      ..entry,
      first_erasing_number: if entry.first_erasing_number is none {
        @last_erasing_number
      } else {
        entry.first_erasing_number
      },
    }
  }

  number = max(now_ms, (@last_erasing_number else 0) + 1)
  entries = @entries.map(entry => Entry {
    ..entry,
    first_erasing_number: entry.first_erasing_number else number,
  })

  @entries.clear()
  @last_erasing_number = number
  Logbook { entries, last_erasing_number: number }
}

// Brings back the entries of an erased logbook, among those that were logged since and any older
// ones that another tab has brought back. Where both have a pair, its later entry stands.
pub fn Logbook.restore(edit self, erased: Logbook) {
  spec present = old @entries
  spec stay = present.filter(entry => every lost in erased.entries {
    not is_same_pair(lost, entry) or lost.logging_rank() <= entry.logging_rank()
  })

  spec come_back = erased.entries.filter(lost => every entry in present {
    not is_same_pair(entry, lost) or entry.logging_rank() < lost.logging_rank()
  })

  // Just those are listed, from the earliest to the latest, and any that tie keep their order.
  claim every at in 1..@entries.size {
    @entries[at - 1].logging_rank() <= @entries[at].logging_rank()
  }

  claim keeps_ties(@entries, come_back + stay, (a, b) => a.logging_rank() < b.logging_rank())

  // What was logged since is never removed or changed, even if it has been erased and come back.
  claim every entry in present {
    @entries.has(entry)
      or entry.first_erasing_number is some(number)
        and any lost in erased.entries { lost.logging_rank() > number }
  }

  // No entry is made up or altered, and she has no pair to name again.
  claim every entry in @entries { present.has(entry) or erased.entries.has(entry) }
  claim every known in present + erased.entries {
    any entry in @entries { is_same_pair(entry, known) }
  }

  returning = erased.entries.filter(lost => {
    @entries.all(
      entry => not is_same_pair(entry, lost) or entry.logging_rank() < lost.logging_rank()
    )
  })

  staying = @entries.filter(entry => not returning.any(lost => is_same_pair(entry, lost)))
  prove identical(returning, come_back)
  prove identical(staying, stay)
  spec joined = returning + staying
  prove every later in 0..joined.size {
    every earlier in 0..later { not is_same_pair(joined[earlier], joined[later]) }
  }

  @entries = (returning + staying).sorted_by(entry => entry.logging_rank())
  proof permutation_all_pairs(joined, @entries, (a, b) => not is_same_pair(a, b))
  if erased.last_erasing_number is some(number) {
    @last_erasing_number = max(@last_erasing_number else 0, number)
  }
}
