// Records how each of a session's tasks went.
import calls
import server/backend { User }
import ../share/letters { TaskId }
import ../share/marks { Mark }
import ./access
import ./orders { OrderId }
import ./state { Session, State }

// One task in one session.
pub data StepId { study_id: Text, number: Int, task: TaskId }

// None clears the mark.
export mutation mark(user: User, edit db: State, id: StepId, mark: Mark?) {
  var session = access.session_to_edit(db, user, id.study_id, id.number)
  check_has_task(db, session, id.task)
  session.marks[id.task] = mark
  db.sessions.put((id.study_id, id.number), session)
}

fn check_has_task(db: State, session: Session, task: TaskId) {
  order = access.order(db, OrderId { study_id: session.study_id, number: session.order_number })
  if not order.sequence.has(task) { fail calls.not_found("That task isn't in this session.") }
}
