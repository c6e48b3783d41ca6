// The visitor's logbook, which the browser keeps between visits.
import storage
import ../rules/logbook { Logbook, Outcome }
import ../rules/record { Record }
import ../rules/survey { Relationship }
import ./motion

const saved_key = "logbook"

// This is the same on every visit, so a saved entry always gets the same verdict.
var opening_record = motion.record

live saved = storage.slot(
  saved_key,
  Logbook(),
  from_text: text => logbook.from_saved(text, @opening_record)?.book,
)

pub live book = @saved.value
pub live is_unreadable = @saved.is_unreadable

// How many saved entries the visitor is told were left out.
pub var left_out = count_left_out()
live other_tabs = storage.watch(saved_key, on.outside_change: @left_out = count_left_out())

fn count_left_out() -> Int {
  text = Storage.get(:local, saved_key) else return 0
  logbook.from_saved(text, @opening_record)?.left_out else 0
}

// This is only for counts and hints. A new name is judged by the record as it is at the time.
pub var findable = survey.relationships_in(@opening_record)
pub live missing = @book.missing(@findable)
pub live tally = @findable.size - @missing.size

// What this tab last erased, for as long as she can undo that.
var erased: Logbook? = none
pub live can_undo_erase = @erased is not none

// A browser may keep a page that she leaves, vars and all, in case she comes back.
task end_offer_on_leaving {
  run while @can_undo_erase

  await Window.wait_for(["pagehide"])
  @erased = none
}

pub fn erase() {
  now_ms = Clock.now().ms()

  // This includes anything that another tab has logged, and this one has yet to hear of.
  @erased = @saved.change(latest => latest.erase(now_ms))
  @left_out = count_left_out()
}

pub fn undo_erase() {
  returning = @erased.take() else return
  at_risk = count_left_out()
  @saved.change(latest => latest.restore(returning))
  update_notice(at_risk)
}

fn current_evidence() -> (Record, Int) {
  claim result == (motion.sky.record, motion.sky.day())

  (motion.record, motion.day)
}

pub fn propose(relationship: Relationship) -> Outcome {
  // The answer is the logbook's, and is about the name that was given.
  claim any Logbook.propose(_, proposed) returned outcome {
    proposed == relationship and outcome == result
  }

  (record, day) = current_evidence()
  at_risk = count_left_out()
  outcome = @saved.change(latest => latest.propose(relationship, record, day))
  update_notice(at_risk)
  outcome
}

// A save ends the notice. But if this tab hadn't heard of the damage, she has yet to be told.
fn update_notice(at_risk: Int) {
  @left_out = if at_risk == @left_out { count_left_out() } else { at_risk }
}
