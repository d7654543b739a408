// The rules about tasks, their restrictions, and the details that they had in earlier sessions.
import server/saved_state { Tx }
import ../../share/letters { TaskId }
import ../past_details
import ../sessions
import ../state { State, Task, TaskDetails }
import ./common { is_by_manager }

// All that a manager can do to someone else's task is withdraw it.
pub inline fn tasks_are_own(before: State, after: State, edit tx: Tx) {
  holds = after.tasks.all_changes(before.tasks, (_, old_task, new_task) => {
    task = new_task else return false
    previous = old_task else return task.owner_id == tx.user_id
    if task.owner_id != previous.owner_id { return false }
    task.owner_id == tx.user_id
      or (is_by_manager(tx) and task == Task { ..previous, is_withdrawn: true })
  })

  kept = tx.keeps_rule("a task stays its researcher's own", holds)
  proved require kept
}

pub inline fn restrictions_are_own(before: State, after: State, edit tx: Tx) {
  holds = after.restrictions.all_changes(before.restrictions, (key, _, _) => {
    before.tasks.get((key.0, key.1)) is some(task) and task.owner_id == tx.user_id
  })

  kept = tx.keeps_rule("only a task's researcher can add or lift a restriction on it", holds)
  proved require kept
}

// An edit leaves what it replaced for the sessions so far, and nothing else is written there.
pub inline fn past_details_are_kept(before: State, after: State, edit tx: Tx) {
  holds = after.tasks.all_changes(before.tasks, (key, old_task, new_task) => {
    previous = old_task else return true
    last_session = sessions.last_number(before, key.0) else return true
    new_task?.details == previous.details or after.past_details.has((key.0, key.1, last_session))
  })
    and after.past_details.all_changes(before.past_details, (key, old_row, new_row) => {
      old_row is none
        and sessions.last_number(before, key.0) == key.2
        and new_row?.details == before.tasks.get((key.0, key.1))?.details
    })

  kept = tx.keeps_rule("a session keeps its tasks' details", holds)
  proved require kept
}

// Details are only kept for sessions that have started, so a later one gets today's.
pub spec fn keeps_only_the_past(db: State) -> Bool {
  every key: (Text, TaskId, Int) {
    if db.past_details.row(key) is not none { db.sessions.row((key.0, key.2)) is not none }
  }
}

// The harm that `past_details_are_kept` is there to prevent: a session that has started keeps
// what's on record for it.
pub spec fn keeps_what_was_seen(before: State, after: State) -> Bool {
  every key: (Text, TaskId, Int) {
    every seen: TaskDetails {
      if before.sessions.row((key.0, key.2)) is not none
          and past_details.is_on_record(before, key.0, key.2, key.1, seen) {
        past_details.is_on_record(after, key.0, key.2, key.1, seen)
      }
    }
  }
}

pub proof fn a_new_server_is_sound() { claim keeps_only_the_past(State {}) }
