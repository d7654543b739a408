// What each rule in `State.rules` and `State.invariants` means. Each function is given the data as
// it was before a change and as it is after, and says whether the change keeps the rule.
import server/saved_state { Tx }
import ./roles { Role }
import ./state { State }

fn is_by_manager(tx: Tx) -> Bool { tx.role >= Role.manager.rank() }

pub fn names_are_own(before: State, after: State, tx: Tx) -> Bool {
  is_by_manager(tx) or after.names.all_changes(before.names, (id, _, _) => id == tx.user_id)
}

pub fn studies_are_managed(before: State, after: State, tx: Tx) -> Bool {
  is_by_manager(tx) or after.studies.all_changes(before.studies, (_, _, _) => false)
}

// All that a manager can do to someone else's task is withdraw it.
pub fn tasks_are_own(before: State, after: State, tx: Tx) -> Bool {
  after.tasks.all_changes(before.tasks, (_, old_task, new_task) => {
    task = new_task else return false
    previous = old_task else return task.owner_id == tx.user_id
    if task.owner_id != previous.owner_id { return false }
    task.owner_id == tx.user_id
      or (is_by_manager(tx) and task.is_withdrawn and task.details == previous.details)
  })
}

pub fn restrictions_are_own(before: State, after: State, tx: Tx) -> Bool {
  after.restrictions.all_changes(before.restrictions, (key, _, _) => {
    before.tasks.get((key.0, key.1)) is some(task) and task.owner_id == tx.user_id
  })
}
