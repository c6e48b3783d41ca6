// The visitor's logbook, which the browser keeps between visits.
import storage
import ../rules/logbook { Logbook, Outcome }
import ../rules/record { Record }
import ../rules/survey { Relationship }
import ./motion

const saved_key = "logbook"

// This is the same on every visit, so a saved entry always gets the same verdict.
var opening_record = motion.record

live saved = storage.slot(
  saved_key,
  Logbook(),
  from_text: text => logbook.from_saved(text, @opening_record)?.book,
)

pub live book = @saved.value
pub live is_unreadable = @saved.is_unreadable

// How many saved entries the visitor is told were left out.
pub var left_out = count_left_out()

// Nothing reads this. It's declared so that the watch runs, and updates the notice when another tab
// saves. The slot's own `on.outside_change` won't do, since that also runs during this tab's save,
// which would then end a notice that she has never seen.
live other_tabs = storage.watch(saved_key, on.outside_change: update_notice())

// The notice is about what's saved now, unless a save has just met damage that she wasn't told of.
fn update_notice(untold: Int? = none) { @left_out = untold else count_left_out() }

fn count_left_out() -> Int {
  text = Storage.get(:local, saved_key) else return 0
  logbook.from_saved(text, @opening_record)?.left_out else 0
}

// Every change to the logbook goes through here. Saving it drops the damaged entries, which ends
// the notice. But if this tab hadn't heard of them, the notice follows the save instead.
fn save<R: Owned>(change: pure fn(edit Logbook) -> R, warns_of_loss: Bool = true) -> R {
  at_risk = if warns_of_loss { some(count_left_out()) } else { none }
  answer = @saved.change(change)
  update_notice(untold: if at_risk == @left_out { none } else { at_risk })
  answer
}

// This is only for counts and hints. A new name is judged by the record as it is at the time.
pub var findable = survey.relationships_in(@opening_record)
pub live missing = @book.missing(@findable)
pub live tally = @findable.size - @missing.size

// What this tab last erased, for as long as she can undo that.
var erased: Logbook? = none
pub live can_undo_erase = @erased is not none

// A browser may keep a page that she leaves, vars and all, in case she comes back.
task end_offer_on_leaving {
  run while @can_undo_erase

  await Window.wait_for(["pagehide"])
  @erased = none
}

pub fn erase() {
  now_ms = Clock.now().ms()

  // This includes anything that another tab has logged, and this one has yet to hear of. She has
  // asked for every entry to go, so she needn't be warned that damaged ones went too.
  @erased = save(latest => latest.erase(now_ms), warns_of_loss: false)
}

pub fn undo_erase() {
  returning = @erased.take() else return
  save(latest => latest.restore(returning))
}

// This is a function so that app.stet can claim that each proposal is judged by what it returned.
fn current_evidence() -> (Record, Int) {
  claim result == (motion.sky.record, motion.sky.day())

  (motion.record, motion.day)
}

pub fn propose(relationship: Relationship) -> Outcome {
  // The answer is the logbook's, and is about the name that was given.
  claim any Logbook.propose(_, proposed) returned outcome {
    proposed == relationship and outcome == result
  }

  (record, day) = current_evidence()
  save(latest => latest.propose(relationship, record, day))
}
