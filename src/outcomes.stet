// Records how each of a session's tasks went.
import calls { Seen }
import server/backend { Tx, User }
import ../share/letters { TaskId }
import ../share/marks { Mark, Marks }
import ./access
import ./orders { OrderId }
import ./state { Correction, Session, State }

// One task in one session.
pub data StepId { study_id: Text, number: Int, task: TaskId }

// None clears the mark.
export mutation mark(user: User, edit db: State, id: StepId, mark: Mark?) {
  claim if succeeds { only_marks(old db, db, id, mark) }

  var session = open_session(db, user, id.study_id, id.number)
  check_has_task(db, session, id.task)
  session.marks[id.task] = mark
  db.sessions.put((id.study_id, id.number), session)
}

// The task now has this mark, and the session's other tasks keep theirs.
spec fn only_marks(before: State, after: State, id: StepId, mark: Mark?) -> Bool {
  before.sessions.row((id.study_id, id.number)) is some(was)
    and after.sessions.row((id.study_id, id.number)) is some(now)
    and every task: TaskId {
      now.marks[task] == if task == id.task { mark } else { was.marks[task] }
    }
}

pub table Rest | mark: Mark {
  done         | :done
  skipped      | :skipped
}

// `listed` has the tasks that the dialog asked about, and `rest` is for those that are still
// unmarked when this arrives. It's none if there were none to ask about.
export mutation end(
  user: User,
  edit db: State,
  study_id: Text,
  number: Int,
  listed: List<TaskId>,
  rest: Rest?,
) {
  claim if succeeds {
    (old db).sessions.row((study_id, number)) is some(was)
      and db.sessions.row((study_id, number)) is some(now)
      and now.is_ended
      and is_filled(was.marks, now.marks, sequence_of(old db, was), rest)
  }

  // No task gets a mark that nobody was asked about.
  claim every task: TaskId {
    listed.has(task)
      or db.sessions.row((study_id, number))?.marks[task]
        == (old db).sessions.row((study_id, number))?.marks[task]
  }

  // Nothing else stops the team from ending an open session, so nor does a colleague's new mark.
  claim if (old db).studies.has(study_id)
      and access.belongs_to_team(old db, user, study_id)
      and (old db).sessions.row((study_id, number)) is some(was)
      and was.status() is :open
      and (old db).orders.row((was.study_id, was.order_number)) is some(order) {
    succeeds == every task in order.sequence {
      was.marks[task] is not none or (listed.has(task) and rest is not none)
    }
  }

  var session = open_session(db, user, study_id, number)
  spec at_first = session.marks
  sequence = sequence_of(db, session)
  for done, task in sequence {
    invariant is_filled(at_first, session.marks, sequence[..done], rest)
    invariant every earlier in sequence[..done] {
      at_first[earlier] is not none or listed.has(earlier)
    }

    if session.marks[task] is not none { continue }
    answer = if listed.has(task) { rest } else { none }
    session.marks[task] =
      answer?.mark else fail calls.invalid("A mark has just been cleared. Take another look.")
  }

  session.is_ended = true
  db.sessions.put((study_id, number), session)
}

spec fn is_filled(before: Marks, after: Marks, tasks: [TaskId], rest: Rest?) -> Bool {
  every task: TaskId {
    if before[task] is none and tasks.has(task) {
      rest is some(chosen) and after[task] == chosen.mark
    } else {
      after[task] == before[task]
    }
  }
}

pub type CorrectionReason = state.CorrectionReason

// `seen` is the mark that was on the screen, so that nobody can undo another correction unseen.
export mutation correct(
  user: User,
  edit db: State,
  edit tx: Tx,
  id: StepId,
  seen: Seen<Mark>,
  mark: Mark,
  reason: CorrectionReason,
) {
  claim if succeeds { only_marks(old db, db, id, mark) }

  StepId { study_id, number, task } = id
  var session = access.session_to_edit(db, user, study_id, number)
  check_has_task(db, session, task)
  _ = access.task(db, user, study_id, task, :correct)
  if not session.is_ended { fail calls.invalid("Session {number} is still open.") }

  was = session.marks[task] else panic("an ended session has every mark")
  seen.check_unchanged(was)
  if mark == was {
    fail calls.invalid("It's already marked {was.label}.", field: "mark")
  }

  session.marks[task] = mark
  db.sessions.put((study_id, number), session)
  db.corrections.insert(
    (study_id, number, db.corrections.count_under((study_id, number)) + 1),
    Correction { task, was, now: mark, by: user.id, at: tx.now, reason },
  )
}

// What the volunteer really met, in turn. That isn't settled while the session is open.
pub fn tasks_met(session: Session, sequence: [TaskId]) -> List<TaskId> {
  sequence.filter(task => session.is_ended and session.marks[task] != :skipped)
}

fn open_session(db: State, user: User, study_id: Str, number: Int) -> Session {
  session = access.session_to_edit(db, user, study_id, number)
  if session.is_ended { fail calls.invalid("Session {number} has already ended.") }
  session
}

fn sequence_of(db: State, session: Session) -> List<TaskId> {
  access.order(db, OrderId { study_id: session.study_id, number: session.order_number }).sequence
}

fn check_has_task(db: State, session: Session, task: TaskId) {
  if not sequence_of(db, session).has(task) {
    fail calls.not_found("That task isn't in this session.")
  }
}
