// The visitor's logbook, which the browser keeps between visits.
import storage
import ../rules/logbook { Logbook, Outcome }
import ../rules/record { Record }
import ../rules/survey { Relationship }
import ./motion

// This is the same on every visit, so a saved entry always gets the same verdict.
var opening_record = motion.record

live saved =
  storage.slot("logbook", Logbook(), from_text: text => logbook.from_saved(text, @opening_record)?.book)

pub live book = @saved.value
pub live is_unreadable = @saved.is_unreadable

// This is only for counts and hints. A new name is judged by the record as it is at the time.
pub var findable = survey.relationships_in(@opening_record)
pub live missing = @book.missing(@findable)
pub live tally = @findable.size - @missing.size

pub fn erase() { @saved.set(Logbook()) }

fn current_evidence() -> (Record, Int) {
  claim result == (motion.sky.record, motion.sky.day())

  (motion.record, motion.day)
}

pub fn propose(relationship: Relationship) -> Outcome {
  // The answer is the logbook's, and is about the name that was given.
  claim any Logbook.propose(_, proposed) returned outcome {
    proposed == relationship and outcome == result
  }

  (record, day) = current_evidence()
  @saved.change(latest => latest.propose(relationship, record, day))
}
