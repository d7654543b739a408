// A task with no restrictions may be safe anywhere, or its researcher may not have looked yet. A
// review tells the manager which. It's only advice, apart from the tasks that `holding_up` finds.
// The code always says "review", and what a user reads says "check".
import calls { Seen }
import server/backend { User }
import ../share/letters { TaskId }
import ./access
import ./plan
import ./state { State, TaskVersion }
import ./tasks { TaskLabel }

// A task whose researcher hasn't reviewed it against `others`, as they are now.
pub data DueReview {
  task: TaskLabel,
  others: List<TaskLabel>,
  versions: List<TaskVersion>,
  is_mine: Bool,
}

export query due(user: User, db: State, study_id: Text) -> List<DueReview> {
  all_due(db, user, study_id)
}

pub fn all_due(db: State, user: User, study_id: Str) -> List<DueReview> {
  var reviews = List<DueReview>()
  for id in plan.active_tasks(db, study_id) {
    versions = unreviewed(db, study_id, id)
    if versions.is_empty() { continue }
    reviews.push(DueReview {
      task: tasks.label(db, study_id, id),
      others: versions.map(version => tasks.label(db, study_id, version.task)),
      versions,
      is_mine: access.may(user, tasks.saved(db, study_id, id), :restrict),
    })
  }

  reviews
}

// A review that a study's releases are waiting for.
pub data AwaitedReview { task: TaskLabel, is_mine: Bool }

pub fn awaited(db: State, user: User, study_id: Str) -> List<AwaitedReview> {
  holding_up(db, study_id).map(id => AwaitedReview {
    task: tasks.label(db, study_id, id),
    is_mine: access.may(user, tasks.saved(db, study_id, id), :restrict),
  })
}

// The tasks whose reviews a study's releases have to wait for. A barred task that was withdrawn may
// be back under another letter, and only the researcher who barred it can tell.
pub fn holding_up(db: State, study_id: Str) -> List<TaskId> {
  claim every id: TaskId { result.has(id) == holds_up(db, study_id, id) }

  if plan.has_begun(db, study_id) { return [] }
  plan.active_tasks(db, study_id)
    .filter(id => bars_withdrawn(db, study_id, id) and not unreviewed(db, study_id, id).is_empty())
}

pub spec fn holds_up(db: State, study_id: Str, id: TaskId) -> Bool {
  not plan.has_used_order(db, study_id)
    and db.tasks.row((study_id, id))?.is_withdrawn == false
    and has_bar_on_withdrawn(db, study_id, id)
    and is_unreviewed(db, study_id, id)
}

spec fn has_bar_on_withdrawn(db: State, study_id: Str, id: TaskId) -> Bool {
  any barred: TaskId {
    db.restrictions.row((study_id, id, barred)) is not none
      and db.tasks.row((study_id, barred))?.is_withdrawn == true
  }
}

// Its researcher hasn't reviewed it against some other task in the study, as that is now.
spec fn is_unreviewed(db: State, study_id: Str, id: TaskId) -> Bool {
  db.tasks.row((study_id, id)) is some(task) and any other: TaskId {
    other != id
      and db.tasks.row((study_id, other)) is some(it)
      and not it.is_withdrawn
      and not task.reviewed.has(TaskVersion { task: other, revision: it.revision })
  }
}

fn bars_withdrawn(db: State, study_id: Str, id: TaskId) -> Bool {
  claim result == has_bar_on_withdrawn(db, study_id, id)

  db.restrictions.keys_in(:under((study_id, id)))
    .any(key => db.tasks.get((study_id, key.2))?.is_withdrawn == true)
}

fn unreviewed(db: State, study_id: Str, id: TaskId) -> List<TaskVersion> {
  claim result.is_empty() == not is_unreviewed(db, study_id, id)

  reviewed = tasks.saved(db, study_id, id).reviewed
  versions_of_others(db, study_id, id).filter(version => not reviewed.has(version))
}

fn versions_of_others(db: State, study_id: Str, id: TaskId) -> List<TaskVersion> {
  plan.active_tasks(db, study_id)
    .filter(other => other != id)
    .map(other => TaskVersion { task: other, revision: tasks.saved(db, study_id, other).revision })
}

export mutation confirm(
  user: User,
  edit db: State,
  study_id: Text,
  id: TaskId,
  seen: Seen<List<TaskVersion>>,
) {
  var task = access.task(db, user, study_id, id, :restrict)
  seen.check_unchanged(
    unreviewed(db, study_id, id),
    message: "The other tasks have just changed. Take another look.",
  )
  task.reviewed = versions_of_others(db, study_id, id)
  db.tasks.put((study_id, id), task)
}
