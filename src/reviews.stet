// A task with no restrictions may be safe anywhere, or its researcher may not have looked yet. A
// review tells the manager which. It's only advice, and never holds up a release.
import calls { Seen }
import server/backend { User }
import ../share/letters { TaskId }
import ./access
import ./plan
import ./state { State, TaskVersion }
import ./tasks { TaskLabel }

// A task whose researcher hasn't checked it against `others`, as they are now.
pub data DueReview {
  task: TaskLabel,
  others: List<TaskLabel>,
  versions: List<TaskVersion>,
  is_mine: Bool,
}

export query due(user: User, db: State, study_id: Text) -> List<DueReview> {
  all_due(db, user, study_id)
}

pub fn all_due(db: State, user: User, study_id: Str) -> List<DueReview> {
  var reviews = List<DueReview>()
  for id in plan.active_tasks(db, study_id) {
    versions = unreviewed(db, study_id, id)
    if versions.is_empty() { continue }
    reviews.push(DueReview {
      task: tasks.label(db, study_id, id),
      others: versions.map(version => tasks.label(db, study_id, version.task)),
      versions,
      is_mine: access.may(user, tasks.saved(db, study_id, id), :restrict),
    })
  }

  reviews
}

fn unreviewed(db: State, study_id: Str, id: TaskId) -> List<TaskVersion> {
  reviewed = tasks.saved(db, study_id, id).reviewed
  versions_of_others(db, study_id, id).filter(version => not reviewed.has(version))
}

fn versions_of_others(db: State, study_id: Str, id: TaskId) -> List<TaskVersion> {
  plan.active_tasks(db, study_id)
    .filter(other => other != id)
    .map(other => TaskVersion { task: other, revision: tasks.saved(db, study_id, other).revision })
}

export mutation confirm(
  user: User,
  edit db: State,
  study_id: Text,
  id: TaskId,
  seen: Seen<List<TaskVersion>>,
) {
  var task = access.task(db, user, study_id, id, :restrict)
  seen.check_unchanged(
    unreviewed(db, study_id, id),
    message: "The other tasks have just changed. Take another look.",
  )
  task.reviewed = versions_of_others(db, study_id, id)
  db.tasks.put((study_id, id), task)
}
