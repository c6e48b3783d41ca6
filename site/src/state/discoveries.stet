// The visitor's logbook, which the browser keeps between visits.
import storage
import ../rules/logbook { Logbook, Outcome }
import ../rules/survey { Relationship }
import ./motion

live saved = storage.slot("logbook", Logbook())

pub live book = @saved.value

pub fn propose(relationship: Relationship) -> Outcome {
  (record, day) = (motion.record, motion.day)
  @saved.change(latest => latest.propose(relationship, record, day))
}
