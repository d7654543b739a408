// Proves that the calls about a study's sessions tell someone outside its team nothing about them.
// Nothing calls this code. main.stet imports it, so that `stet prove` proves it.
import calls { CallError, Seen }
import server/backend { Tx, User }
import ../share/letters { TaskId }
import ../share/marks { Mark }
import ./access
import ./downloads
import ./outcomes { CorrectionReason, Rest, StepId }
import ./session_log
import ./sessions
import ./state { State }

// Each export that reads the sessions. Add a case for any new one. `sessions.replace` has none,
// since it takes `Staff`, and a manager is on every team. Nor has `balance.counts`, whose usable
// data is for the whole lab.
pub type Call =
  | log
  | run_sheet(number: Int)
  | download(after: Text?)
  | start(code: Text)
  | correct_code(number: Int, seen: Seen<Text>, code: Text)
  | cancel(number: Int)
  | mark(number: Int, task: TaskId, mark: Mark?)
  | end(number: Int, listed: List<TaskId>, rest: Rest?)
  | correct(number: Int, task: TaskId, seen: Seen<Mark>, mark: Mark, reason: CorrectionReason)

// Returns none if the call goes through.
fn refusal_of(edit db: State, edit tx: Tx, user: User, study_id: Text, call: Call) -> CallError? {
  match call {
    :log => _ = session_log.list(user, db, study_id)
    :run_sheet(number) => _ = session_log.run_sheet(user, db, study_id, number)
    :download(after) => _ = downloads.sessions(user, db, study_id, after)
    :start(code) => _ = sessions.start(user, edit db, edit tx, study_id, code)
    :correct_code(number, seen, code) =>
      sessions.correct_code(user, edit db, edit tx, study_id, number, seen, code)
    :cancel(number) => sessions.cancel(user, edit db, study_id, number)
    :mark(number, task, mark) =>
      outcomes.mark(user, edit db, StepId { study_id, number, task }, mark)
    :end(number, listed, rest) => outcomes.end(user, edit db, study_id, number, listed, rest)
    :correct(number, task, seen, mark, reason) => {
      step = StepId { study_id, number, task }
      outcomes.correct(user, edit db, edit tx, step, seen, mark, reason)
    }
  } catch failure {
    CallError(refusal) = failure else return none
    return refusal
  }

  none
}

// They're refused in fixed words, which depend only on whether the study exists.
pub fn outsider_learns_nothing(
  edit db: State,
  edit tx: Tx,
  user: User,
  study_id: Text,
  call: Call,
) -> ProofOnly<Bool> fails nothing {
  claim result

  spec is_outsider = not access.belongs_to_team(db, user, study_id)
  expected = if db.studies.has(study_id) { access.not_on_team() } else { access.no_such_study() }
  refusal = refusal_of(edit db, edit tx, user, study_id, call)
  proof_only(if is_outsider { identical(refusal, some(expected)) })
}
