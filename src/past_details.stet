// A session keeps its tasks' details as they were when it started. A copy for each session could
// take gigabytes, so an edit saves the details that it replaces, once for all the sessions so far.
import ../share/letters { TaskId }
import ./state { Replaced, State, TaskDetails }
import ./tasks

// Call this before a task's details are replaced.
pub fn keep(edit db: State, study_id: Str, id: TaskId) {
  last_session = db.sessions.count_under(study_id)

  // If no session has started since its last edit, no volunteer saw these.
  if last_session == 0 or db.past_details.has((study_id, id, last_session)) { return }
  details = tasks.saved(db, study_id, id).details
  db.past_details.insert((study_id, id, last_session), Replaced { details })
}

// Returns what the first edit after this session replaced, or today's details if there's been none.
pub fn in_session(db: State, study_id: Str, number: Int, id: TaskId) -> TaskDetails {
  since = db.past_details.all().under((study_id, id)).from((study_id, id, number))
  since.limit(1).values().first()?.details else tasks.saved(db, study_id, id).details
}
