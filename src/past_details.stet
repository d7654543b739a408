// A session keeps its tasks' details as they were when it started. A copy for each session could
// take gigabytes, so an edit saves the details that it replaces, once for all the sessions so far.
import ../share/letters { TaskId }
import ./sessions
import ./state { Replaced, State, TaskDetails }
import ./tasks

// Call this before a task's details are replaced.
pub fn keep(edit db: State, study_id: Str, id: TaskId) {
  last_session = sessions.last_number(db, study_id) else return

  // If no session has started since its last edit, no volunteer saw these.
  if db.past_details.has((study_id, id, last_session)) { return }
  details = tasks.saved(db, study_id, id).details
  db.past_details.insert((study_id, id, last_session), Replaced { details })
}

pub fn in_session(db: State, study_id: Str, number: Int, id: TaskId) -> TaskDetails {
  // The prover can't follow `from` through a key of three parts.
  tested claim is_on_record(db, study_id, number, id, result)

  since = db.past_details.all().under((study_id, id)).from((study_id, id, number))
  since.limit(1).values().first()?.details else tasks.saved(db, study_id, id).details
}

// A session has what the first edit after it replaced, or today's details if there's been none.
pub spec fn is_on_record(
  db: State,
  study_id: Str,
  number: Int,
  id: TaskId,
  details: TaskDetails,
) -> Bool {
  is_replaced = any first: Int {
    number <= first
      and db.past_details.row((study_id, id, first))?.details == details
      and every earlier in number..first { db.past_details.row((study_id, id, earlier)) is none }
  }

  is_current = db.tasks.row((study_id, id))?.details == details and every last: Int {
    if number <= last { db.past_details.row((study_id, id, last)) is none }
  }

  is_replaced or is_current
}
