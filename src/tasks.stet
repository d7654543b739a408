// The tasks that researchers put into a study.
import calls { Edit }
import server/backend { User }
import ../share/letters { max_tasks, TaskId }
import ./access
import ./account
import ./orders
import ./past_details
import ./plan
import ./state { State, Task }

pub type TaskDetails = state.TaskDetails

// How a task is named wherever it's mentioned.
pub data TaskLabel { key id: TaskId, name: Text, owner: Text }

pub fn saved(db: State, study_id: Str, id: TaskId) -> Task {
  db.tasks.get((study_id, id)) else panic("a task is never removed")
}

pub fn label(db: State, study_id: Str, id: TaskId) -> TaskLabel {
  task = saved(db, study_id, id)
  TaskLabel { id, name: task.details.name, owner: account.name_of(db, task.owner_id) }
}

pub fn active_labels(db: State, study_id: Str) -> List<TaskLabel> {
  plan.active_tasks(db, study_id).map(id => label(db, study_id, id))
}

pub data ListedTask {
  label: TaskLabel,
  details: TaskDetails,
  is_withdrawn: Bool,
  is_mine: Bool,
  may_put_back: Bool,
  may_withdraw: Bool,
}

export query list(user: User, db: State, study_id: Text) -> List<ListedTask> {
  _ = access.study(db, study_id)
  has_begun = plan.has_begun(db, study_id)
  db.tasks.all().under(study_id).to_list().map(((key, task)) => ListedTask {
    label: label(db, study_id, key.1),
    details: task.details,
    is_withdrawn: task.is_withdrawn,
    is_mine: access.may(user, task, :update),
    may_put_back: not has_begun and access.may(user, task, :put_back),
    may_withdraw: not has_begun and access.may(user, task, :withdraw),
  })
}

export mutation add(user: User, edit db: State, study_id: Text, details: TaskDetails) -> TaskId {
  _ = access.study(db, study_id)
  id = TaskId.of(db.tasks.count_under(study_id))
    else fail calls.invalid("This study has used all {max_tasks} letters, so it's full.")
  db.tasks.insert((study_id, id), Task { owner_id: user.id, details })
  orders.refit(edit db, study_id, id)
  id
}

export mutation update(
  user: User,
  edit db: State,
  study_id: Text,
  id: TaskId,
  change: Edit<TaskDetails>,
) -> TaskDetails {
  var task = access.task(db, user, study_id, id, :update)
  details = change.over(task.details)
  if details != task.details { past_details.keep(edit db, study_id, id) }

  // What it now shows may spoil another task, or be spoiled by one, so both have to be reviewed
  // again.
  if details.notes != task.details.notes {
    task.revision += 1
    task.reviewed = []
  }

  task.details = details
  db.tasks.put((study_id, id), task)
  task.details
}

// Takes a task out of the study, or puts it back.
export mutation set_withdrawn(
  user: User,
  edit db: State,
  study_id: Text,
  id: TaskId,
  is_withdrawn: Bool,
) {
  var task = access.task(db, user, study_id, id, if is_withdrawn { :withdraw } else { :put_back })
  if task.is_withdrawn == is_withdrawn { return }
  task.is_withdrawn = is_withdrawn
  db.tasks.put((study_id, id), task)
  orders.refit(edit db, study_id, id)
}
