// A study is one shared testing session. Managers create them, and the whole lab sees them.
import calls { Edit, Seen }
import server/backend { Staff, Tx, User }
import ./access
import ./plan
import ./reviews
import ./state { State, Study }
import ./tasks { TaskLabel }

pub type StudyDetails = state.StudyDetails

pub data StudyRecord { id: Text, details: StudyDetails }

pub type Stage = planning | testing | finished

pub data StudySummary {
  key id: Text,
  details: StudyDetails,
  stage: Stage,
  tasks: List<TaskLabel>,
  planned: Int,
  run: Int,
  can_be_deleted: Bool,
  is_on_team: Bool,
  needs_my_review: Bool,
}

// Gives the newest first.
export query list(user: User, db: State) -> List<StudySummary> {
  db.studies.all().reversed().keys().map(id => summary(db, user, id))
}

export query one(user: User, db: State, study_id: Text) -> StudySummary {
  summary(db, user, study_id)
}

fn summary(db: State, user: User, study_id: Str) -> StudySummary {
  orders = db.orders.all().under(study_id).values()
  (planned, run) = (orders.sum(order => order.planned), orders.sum(order => order.run))
  StudySummary {
    id: study_id,
    details: access.study(db, study_id).details,
    stage: if not plan.has_begun(db, study_id) {
      :planning
    } else if run < planned {
      :testing
    } else {
      :finished
    },
    tasks: tasks.active_labels(db, study_id),
    planned,
    run,
    can_be_deleted: is_untouched(db, study_id),
    is_on_team: access.is_on_team(db, user, study_id),
    needs_my_review: reviews.all_due(db, user, study_id).any(review => review.is_mine),
  }
}

export mutation create(_: Staff, edit db: State, edit tx: Tx, details: StudyDetails) -> Text {
  id = tx.new_id()
  db.studies.insert(id, Study { details })
  id
}

export mutation update(
  _: Staff,
  edit db: State,
  study_id: Text,
  change: Edit<StudyDetails>,
) -> StudyDetails {
  var study = access.study(db, study_id)
  study.details = change.over(study.details)
  db.studies.put(study_id, study)
  study.details
}

// For a study that was created by mistake. Everything else in one hangs on its tasks.
export mutation delete(_: Staff, edit db: State, seen: Seen<StudyRecord>) {
  id = seen.value.id
  seen.check_unchanged(StudyRecord { id, details: access.study(db, id).details })
  if not is_untouched(db, id) {
    fail calls.invalid("A researcher has put a task in this study, so it stays.")
  }

  db.studies.remove(id)
}

fn is_untouched(db: State, study_id: Str) -> Bool {
  db.tasks.count_under(study_id) == 0 and access.study(db, study_id).orders_made == 0
}
