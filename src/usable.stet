// Counts the Done tasks of a study's ended sessions, by what their volunteers really met.
import ./outcomes
import ./state { Session, State }
import ./tally { Sitting }

// Replaced sessions are among them, since their Done tasks are still good.
pub fn sittings(db: State, study_id: Str) -> List<Sitting> {
  db.sessions.all()
    .under(study_id)
    .values()
    .filter(session => session.is_ended and not session.is_canceled)
    .map(session => sitting_of(db, study_id, session))
}

fn sitting_of(db: State, study_id: Str, session: Session) -> Sitting {
  order = db.orders.get((study_id, session.order_number)) else panic("a used order stays")
  Sitting { met: outcomes.tasks_met(session, order.sequence), marks: session.marks }
}
