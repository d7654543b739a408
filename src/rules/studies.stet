// The rules about people's names, studies and their history.
import server/saved_state { Tx }
import ../state { State }
import ./common { is_by_manager }

pub inline fn names_are_own(before: State, after: State, edit tx: Tx) {
  holds = is_by_manager(tx) or after.names.all_changes(before.names, (id, _, _) => id == tx.user_id)
  kept = tx.keeps_rule("only a manager can set someone else's name", holds)
  proved require kept
}

pub inline fn studies_are_managed(before: State, after: State, edit tx: Tx) {
  holds = is_by_manager(tx) or after.studies.all_changes(before.studies, (_, _, _) => false)
  kept = tx.keeps_rule("only a manager can change a study", holds)
  proved require kept
}

pub inline fn history_is_fixed(before: State, after: State, edit tx: Tx) {
  holds = after.history.all_old_rows(before.history, _ => false)
  kept = tx.keeps_rule("the history is never rewritten", holds)
  proved require kept
}

// A task is never removed, so this also keeps every study that has ever had one.
pub inline fn tasks_have_a_study(before: State, after: State) -> Bool {
  after.tasks.all_changes(before.tasks, (key, old_task, _) => {
    old_task is not none or after.studies.has(key.0)
  })
    and after.studies.all_changes(before.studies, (id, _, new_study) => {
      new_study is not none or after.tasks.count_under(id) == 0
    })
}
