// What each rule in `State.rules` and `State.invariants` means. Each function is given the data as
// it was before a change and as it is after, and says whether the change keeps the rule.
import server/saved_state { Tx }
import ./roles { Role }
import ./state { State }

fn is_by_manager(tx: Tx) -> Bool { tx.role >= Role.manager.rank() }

pub fn names_are_own(before: State, after: State, tx: Tx) -> Bool {
  is_by_manager(tx) or after.names.all_changes(before.names, (id, _, _) => id == tx.user_id)
}

pub fn studies_are_managed(before: State, after: State, tx: Tx) -> Bool {
  is_by_manager(tx) or after.studies.all_changes(before.studies, (_, _, _) => false)
}
