// A study is one shared testing session. Managers create them, and the whole lab sees them.
import calls { Edit }
import server/backend { Staff, Tx, User }
import ./access
import ./state { State, Study }

pub type StudyDetails = state.StudyDetails

pub data StudySummary { key id: Text, details: StudyDetails }

// Gives the newest first.
export query list(_user: User, db: State) -> List<StudySummary> {
  db.studies.all().reversed().keys().map(id => summary(db, id))
}

export query one(_user: User, db: State, study_id: Text) -> StudySummary { summary(db, study_id) }

fn summary(db: State, study_id: Str) -> StudySummary {
  StudySummary { id: study_id, details: access.study(db, study_id).details }
}

export mutation create(_: Staff, edit db: State, edit tx: Tx, details: StudyDetails) -> Text {
  id = tx.new_id()
  db.studies.insert(id, Study { details })
  id
}

export mutation update(
  _: Staff,
  edit db: State,
  study_id: Text,
  change: Edit<StudyDetails>,
) -> StudyDetails {
  var study = access.study(db, study_id)
  study.details = change.over(study.details)
  db.studies.put(study_id, study)
  study.details
}
