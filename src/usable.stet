// Counts the Done tasks of a study's ended sessions, by what their volunteers really met.
import ../share/letters { TaskId }
import ./outcomes
import ./state { Session, State }
import ./study_rows
import ./tally { Sitting, Tally }

// Also returns the number of sessions.
pub fn tally_of(db: State, study_id: Str) -> (Tally, Int) {
  claim result.1 == ended_sessions(db, study_id).size
  claim every task: TaskId {
    every other: TaskId {
      result.0.at(task, other) == done_at(db, study_id, task, other)
        and result.0.after(task, other) == done_after(db, study_id, task, other)
    }
  }

  ended = sittings(db, study_id)
  (Tally.of_done(ended), ended.size)
}

// Replaced sessions are among them, since their Done tasks are still good.
fn sittings(db: State, study_id: Str) -> List<Sitting> {
  claim result.size == ended_sessions(db, study_id).size
  claim every i, row in ended_sessions(db, study_id) {
    result[i].met == really_met(db, study_id, row.1) and result[i].marks == row.1.marks
  }

  study_rows.all(db.sessions, study_id)
    .filter(row => row.1.is_ended and not row.1.is_canceled)
    .map(row => sitting_of(db, study_id, row.1))
}

fn sitting_of(db: State, study_id: Str, session: Session) -> Sitting {
  order = db.orders.get((study_id, session.order_number)) else panic("a used order stays")
  Sitting { met: outcomes.tasks_met(session, order.sequence), marks: session.marks }
}

spec fn saved_sessions(db: State, study_id: Str) -> [((Text, Int), Session)] {
  db.sessions.entries().filter(row => row.0.0 == study_id)
}

pub spec fn ended_sessions(db: State, study_id: Str) -> [((Text, Int), Session)] {
  saved_sessions(db, study_id).filter(row => row.1.is_ended and not row.1.is_canceled)
}

spec fn really_met(db: State, study_id: Str, session: Session) -> [TaskId] {
  order = db.orders.row((study_id, session.order_number)) else return []
  order.sequence.filter(task => session.marks[task] != :skipped)
}

// What the counts should be, said of the saved rows.
pub spec fn done_at(db: State, study_id: Str, task: TaskId, position: Int) -> Int {
  ended_sessions(db, study_id).sum(row => {
    is_there = really_met(db, study_id, row.1).get(position) == task
    if is_there and row.1.marks[task] == :done { 1 } else { 0 }
  })
}

pub spec fn done_after(db: State, study_id: Str, task: TaskId, previous: TaskId) -> Int {
  ended_sessions(db, study_id).sum(row => {
    met = really_met(db, study_id, row.1)
    tally.sessions_after(
      met,
      met.size,
      if row.1.marks[task] == :done { 1 } else { 0 },
      task,
      previous,
    )
  })
}
