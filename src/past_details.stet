// A session keeps its tasks' details as they were when it started. A copy for each session could
// take gigabytes, so an edit saves the details that it replaces, once for all the sessions so far.
import ../share/letters { TaskId }
import ./sessions
import ./state { PastDetails, State, TaskDetails }
import ./tasks

// Call this before a task's details are replaced.
pub fn keep(edit db: State, study_id: Str, id: TaskId) {
  last_session = sessions.last_number(db, study_id) else return

  // If no session has started since its last edit, no volunteer saw these.
  if db.past_details.has((study_id, id, last_session)) { return }
  details = tasks.saved(db, study_id, id).details
  db.past_details.insert((study_id, id, last_session), PastDetails { details })
}

// Returns what `is_on_record`. That's tested, since the prover can't follow `from` through a key of
// three parts.
pub fn in_session(db: State, study_id: Str, number: Int, id: TaskId) -> TaskDetails {
  since = db.past_details.all().under((study_id, id)).from((study_id, id, number))
  since.limit(1).values().first()?.details else tasks.saved(db, study_id, id).details
}

// A session has what the first edit after it replaced, or today's details if there's been none.
pub spec fn is_on_record(
  db: State,
  study_id: Str,
  number: Int,
  id: TaskId,
  details: TaskDetails,
) -> Bool {
  is_past = any key, row in db.past_details.contents() {
    is_since(key, study_id, number, id)
      and row.details == details
      and every earlier in number..key.2 { db.past_details.row((study_id, id, earlier)) is none }
  }

  is_current = db.tasks.row((study_id, id))?.details == details
    and every key, _ in db.past_details.contents() { not is_since(key, study_id, number, id) }

  is_past or is_current
}

spec fn is_since(key: (Text, TaskId, Int), study_id: Str, number: Int, id: TaskId) -> Bool {
  key.0 == study_id and key.1 == id and number <= key.2
}
