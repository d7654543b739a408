// Proves that the calls about a study's sessions tell someone outside its team nothing about them.
// Nothing calls this code. main.stet imports it, so that `stet prove` proves it.
import calls { CallError }
import error
import server/backend { Tx, User }
import ./access
import ./downloads
import ./session_log { RunSheet, SessionLog }
import ./sessions
import ./state { State, VolunteerCode }

// Each export that reads the sessions. Add a case for any new one.
pub type Call = log | run_sheet(number: Int) | download | start(VolunteerCode) | cancel(number: Int)

type Outcome =
  | log(SessionLog)
  | sheet(RunSheet)
  | download(Text)
  | started(Int)
  | canceled
  | refused(CallError)
  | failed

fn outcome(edit db: State, edit tx: Tx, user: User, study_id: Text, call: Call) -> Outcome {
  match call {
    :log => :log(session_log.list(user, db, study_id))
    :run_sheet(number) => :sheet(session_log.run_sheet(user, db, study_id, number))
    :download => :download(downloads.sessions(user, db, study_id))
    :start(code) => :started(sessions.start(user, edit db, edit tx, study_id, code))
    :cancel(number) => {
      sessions.cancel(user, edit db, study_id, number)
      :canceled
    }
  } catch failure {
    match failure {
      CallError(refusal) => :refused(refusal)
      error.Error(_) => :failed
    }
  }
}

// They're refused, and in the same words whatever sessions there are, and whoever sat them.
pub fn outsider_learns_nothing(
  edit db: State,
  edit tx: Tx,
  user: User,
  study_id: Text,
  call: Call,
  other: State,
) -> ProofOnly<Bool> fails nothing {
  claim result

  spec is_outsider = not access.belongs_to_team(db, user, study_id)
  first = outcome(edit db, edit tx, user, study_id, call)
  db.sessions = copy other.sessions
  second = outcome(edit db, edit tx, user, study_id, call)
  proof_only(if is_outsider { first is :refused(_) and identical(first, second) })
}
