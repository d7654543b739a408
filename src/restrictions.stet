// A researcher marks the tasks that mustn't come before theirs, and only they can lift that.
import calls
import server/backend { User }
import ../share/letters { TaskId }
import ./precedence { Precedence, Restriction }
import ./access
import ./plan
import ./releases
import ./state { State }
import ./tasks { TaskLabel }

pub type Reason = state.Reason

pub data ListedRestriction {
  task: TaskLabel,
  barred: TaskLabel,
  reason: Text,
  is_contradicted: Bool,
}

pub fn ListedRestriction.restriction(self) -> Restriction {
  Restriction { task: @task.id, barred: @barred.id }
}

export query list(_user: User, db: State, study_id: Text) -> List<ListedRestriction> {
  describe_all(db, study_id)
}

pub fn describe_all(db: State, study_id: Str) -> List<ListedRestriction> {
  restrictions = plan.active_restrictions(db, study_id)
  together = Precedence(restrictions)
  restrictions.map(it => ListedRestriction {
    task: tasks.label(db, study_id, it.task),
    barred: tasks.label(db, study_id, it.barred),
    reason: db.restrictions.get((study_id, it.task, it.barred)) else panic("it was just listed"),
    is_contradicted: together.contradicts(it),
  })
}

// A restriction that contradicts another is accepted. Refusing it would let whoever came first
// decide, and leave the second researcher's task running in orders that spoil it.
export mutation add(
  user: User,
  edit db: State,
  study_id: Text,
  task: TaskId,
  barred: List<TaskId>,
  reason: Reason,
) {
  claim if succeeds {
    every other in barred { db.restrictions.row((study_id, task, other)) is not none }
  }

  // The rules would let a researcher's own restriction be lost, so long as it was their change.
  claim every key: (Text, TaskId, TaskId) {
    if (old db).restrictions.row(key) is not none { db.restrictions.row(key) is not none }
  }

  _ = access.task(db, user, study_id, task, :restrict)
  if barred.is_empty() {
    fail calls.invalid("Choose at least one task.", field: "barred")
  }

  if barred.any(other => other == task or not db.tasks.has((study_id, other))) {
    fail calls.invalid("Choose from this study's other tasks.", field: "barred")
  }

  releases.take_back_breaking(edit db.orders, study_id, task, barred)
  for done, other in barred {
    invariant every i in 0..done { db.restrictions.row((study_id, task, barred[i])) is not none }
    invariant every key: (Text, TaskId, TaskId) {
      db.restrictions.row(key) == (old db).restrictions.row(key)
        or (key.0 == study_id and key.1 == task and barred.has(key.2))
    }

    db.restrictions.put((study_id, task, other), reason)
  }
}

export mutation lift(user: User, edit db: State, study_id: Text, task: TaskId, barred: TaskId) {
  claim db.restrictions.differs_only_at((old db).restrictions, (study_id, task, barred))
  claim if succeeds { db.restrictions.row((study_id, task, barred)) is none }

  _ = access.task(db, user, study_id, task, :restrict)
  db.restrictions.remove((study_id, task, barred))
}
