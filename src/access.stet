// Who may see and do what. Queries and mutations get their rows from these functions, and don't
// test the user themselves. An export that's only for managers takes `Staff`.
import calls
import ./state { State, Study }

// Everyone in the lab may see every study.
pub fn study(db: State, study_id: Str) -> Study {
  db.studies.get(study_id) else fail calls.not_found("There's no such study.")
}
