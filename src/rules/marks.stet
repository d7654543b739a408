// The rules about a session's marks, its ending, and the corrections that follow it.
import server/saved_state { Tx }
import ../../share/letters { all_tasks, TaskId }
import ../roles { Role }
import ../state { State }
import ./common { is_by_manager }

pub inline fn marks_are_of_own_tasks(before: State, after: State, edit tx: Tx) {
  holds = after.sessions.all_changes(before.sessions, (_, old_session, new_session) => {
    session = new_session else return true
    order = after.orders.get((session.study_id, session.order_number))
    all_tasks.all(task => {
      session.marks[task] == old_session?.marks[task] or order?.sequence.has(task) == true
    })
  })

  kept = tx.keeps_rule("only a session's own tasks are marked", holds)
  proved require kept
}

pub inline fn endings_fill_the_gaps(before: State, after: State, edit tx: Tx) {
  holds = after.sessions.all_changes(before.sessions, (_, old_session, new_session) => {
    session = new_session else return true
    if not session.is_ended or old_session?.is_ended == true { return true }
    order = after.orders.get((session.study_id, session.order_number)) else return false
    order.sequence.all(task => match old_session?.marks[task] {
      some(mark) => session.marks[task] == mark
      none => session.marks[task] is some(:done | :skipped)
    })
  })

  kept = tx.keeps_rule("ending a session marks every task, and overwrites no mark", holds)
  proved require kept
}

pub inline fn ended_marks_are_corrected(before: State, after: State, edit tx: Tx) {
  holds = after.sessions.all_changes(before.sessions, (key, old_session, new_session) => {
    (some(previous), some(session)) = (old_session, new_session) else return true
    if not previous.is_ended { return true }
    next = (copy key.0, key.1, before.corrections.count_under(key) + 1)
    corrected = if before.corrections.has(next) { none } else { after.corrections.get(next)?.task }
    all_tasks.all(task => session.marks[task] == previous.marks[task] or corrected == task)
  })

  kept = tx.keeps_rule("an ended session's marks change only by a correction", holds)
  proved require kept
}

pub inline fn corrections_are_fixed(before: State, after: State, edit tx: Tx) {
  holds = after.corrections.all_old_rows(before.corrections, _ => false)
  kept = tx.keeps_rule("a correction is never altered or lost", holds)
  proved require kept
}

pub inline fn corrections_are_true(before: State, after: State, edit tx: Tx) {
  holds = after.corrections.all_changes(before.corrections, (key, _, new_row) => {
    correction = new_row else return true
    previous = before.sessions.get((key.0, key.1)) else return false
    previous.is_ended
      and previous.marks[correction.task] == correction.was
      and after.sessions.get((key.0, key.1))?.marks[correction.task] == correction.now
      and correction.by == tx.user_id
      and correction.at == tx.now
  })

  kept = tx.keeps_rule("a correction says what changed, who changed it and when", holds)
  proved require kept
}

pub inline fn corrections_are_own(before: State, after: State, edit tx: Tx) {
  holds = is_by_manager(tx)
    or after.corrections.all_changes(before.corrections, (key, _, new_row) => {
      correction = new_row else return true
      before.tasks.get((key.0, correction.task))?.owner_id == tx.user_id
    })

  kept = tx.keeps_rule("only a task's researcher or a manager can correct its mark", holds)
  proved require kept
}

// Only a session's own tasks have marks, and once it has ended they all do.
pub spec fn marks_fit_their_orders(db: State) -> Bool {
  every key: (Text, Int) {
    if db.sessions.row(key) is some(session) {
      session.study_id == key.0
        and db.orders.row((key.0, session.order_number)) is some(order)
        and order.is_used
        and every task: TaskId {
          if session.marks[task] is none {
            not (session.is_ended and order.sequence.has(task))
          } else {
            order.sequence.has(task)
          }
        }
    }
  }
}

// The harm that the rules about corrections are there to prevent: a task's result is changed behind
// its researcher's back. Each change leaves a new, true record, by them or by a manager.
pub spec fn changes_no_result_quietly(before: State, after: State, tx: Tx) -> Bool {
  every key: (Text, Int) {
    if before.sessions.row(key) is some(was) and was.is_ended {
      after.sessions.row(key) is some(now) and now.is_ended and every task: TaskId {
        now.marks[task] == was.marks[task] or any count: Int {
          before.corrections.row((key.0, key.1, count)) is none
            and after.corrections.row((key.0, key.1, count)) is some(record)
            and record.task == task
            and record.was == was.marks[task]
            and record.now == now.marks[task]
            and record.by == tx.user_id
            and (tx.role >= Role.manager.rank()
              or before.tasks.row((key.0, task))?.owner_id == tx.user_id)
        }
      }
    }
  }
}

pub proof fn a_new_server_is_sound() { claim marks_fit_their_orders(State {}) }
