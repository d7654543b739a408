// What a study's team sees of its sessions.
import fields
import server/backend { User }
import server/private_rows { Private }
import server/store
import ../share/letters { TaskId }
import ../share/marks { Mark, Status }
import ./access
import ./account
import ./orders { OrderId }
import ./past_details
import ./restrictions { ListedRestriction }
import ./rules/marks as mark_rules
import ./sessions
import ./state { Session, State }
import ./tasks { TaskDetails, TaskLabel }
import ./volunteer_codes { VolunteerCode }

pub data ListedSession {
  number: Int,
  volunteer: Text,
  order_number: Int,
  started_by: Text,
  started_at: Moment,
  status: Status,
}

pub ListedSession is fields.Fields

// `places_left` counts only the released orders.
pub data SessionLog { sessions: List<ListedSession>, next_order: Int?, places_left: Int }

export query list(user: User, db: State, study_id: Text) -> SessionLog {
  released = db.orders.all().under(study_id).values().filter(order => order.is_released)
  SessionLog {
    sessions: all(db, user, study_id),
    next_order: sessions.next_order(db, study_id),
    places_left: released.sum(order => order.planned - order.run),
  }
}

fn all(db: State, user: User, study_id: Str) -> List<ListedSession> {
  access.check_on_team(db, user, study_id)
  db.sessions.all()
    .under(study_id)
    .to_list()
    .map(((key, session)) => listed(db, user, key.1, session))
}

pub fn page(
  db: State,
  user: User,
  study_id: Str,
  cursor: Str,
  size: Size,
) -> store.Page<ListedSession> {
  access.check_on_team(db, user, study_id)
  db.sessions.all()
    .under(study_id)
    .page(cursor, size, (key, session) => listed(db, user, key.1, session))
}

fn listed(db: State, user: User, number: Int, session: Session) -> ListedSession {
  ListedSession {
    number,
    volunteer: code_for(db, user, session.volunteer),
    order_number: session.order_number,
    started_by: account.name_of(db, session.started_by),
    started_at: session.started_at,
    status: session.status(),
  }
}

fn code_for(db: State, user: User, code: Private<VolunteerCode>) -> Text {
  access.volunteer(db, user, code) else panic("the team was checked")
}

// A task as it was when the session started, and its latest mark.
pub data Step { task: TaskLabel, details: TaskDetails, mark: Mark?, may_correct: Bool }

fn label_in(db: State, study_id: Str, number: Int, id: TaskId) -> TaskLabel {
  name = past_details.in_session(db, study_id, number, id).name
  TaskLabel { ..tasks.label(db, study_id, id), name }
}

pub data ListedCorrection {
  key number: Int,
  task: TaskLabel,
  was: Mark,
  now: Mark,
  by: Text,
  at: Moment,
  reason: Text,
}

// Gives the oldest first.
fn corrections_of(db: State, study_id: Str, number: Int) -> List<ListedCorrection> {
  db.corrections.all().under((study_id, number)).to_list().map(((key, saved)) => ListedCorrection {
    number: key.2,
    task: label_in(db, study_id, number, saved.task),
    was: saved.was,
    now: saved.now,
    by: account.name_of(db, saved.by),
    at: saved.at,
    reason: saved.reason,
  })
}

pub data ListedCodeCorrection { key number: Int, was: Text, now: Text, by: Text, at: Moment }

// Gives the oldest first.
fn code_corrections_of(
  db: State,
  user: User,
  study_id: Str,
  number: Int,
) -> List<ListedCodeCorrection> {
  rows = db.code_corrections.all().under((study_id, number)).to_list()
  rows.map(((key, saved)) => ListedCodeCorrection {
    number: key.2,
    was: code_for(db, user, saved.was),
    now: code_for(db, user, saved.now),
    by: account.name_of(db, saved.by),
    at: saved.at,
  })
}

// `broken` has any restrictions that have been added since, which this session's order breaks.
pub data RunSheet {
  session: ListedSession,
  steps: List<Step>,
  corrections: List<ListedCorrection>,
  code_corrections: List<ListedCodeCorrection>,
  broken: List<ListedRestriction>,
  may_cancel: Bool,
  may_replace: Bool,
}

export query run_sheet(user: User, db: State, study_id: Text, number: Int) -> RunSheet {
  // The sheet is what gets run, so the rules about orders only help if it has its order's tasks.
  claim if succeeds {
    db.sessions.row((study_id, number)) is some(saved)
      and db.orders.row((study_id, saved.order_number)) is some(given)
      and result.steps.map(step => step.task.id) == given.sequence
  }

  claim if succeeds {
    every step in result.steps {
      step.details == past_details.in_session(db, study_id, number, step.task.id)
        and step.task.name == step.details.name
        and step.mark == db.sessions.row((study_id, number))?.marks[step.task.id]
    }
  }

  claim if succeeds and mark_rules.marks_fit_their_orders(db) {
    if result.session.status is :complete | :incomplete {
      (result.session.status is :complete) == every step in result.steps { step.mark == :done }
    }
  }

  session = access.session(db, user, study_id, number)
  order = access.order(db, OrderId { study_id, number: session.order_number })
  RunSheet {
    session: listed(db, user, number, session),
    steps: order.sequence.map(id => Step {
      task: label_in(db, study_id, number, id),
      details: past_details.in_session(db, study_id, number, id),
      mark: session.marks[id],
      may_correct: session.is_ended
        and not session.is_canceled
        and access.may(user, tasks.saved(db, study_id, id), :correct),
    }),
    corrections: corrections_of(db, study_id, number),
    code_corrections: code_corrections_of(db, user, study_id, number),
    broken: restrictions.describe_all(db, study_id)
      .filter(it => it.restriction().is_broken_by(order.sequence))
      .map(it => ListedRestriction {
        ..it,
        task: label_in(db, study_id, number, it.task.id),
        barred: label_in(db, study_id, number, it.barred.id),
      }),
    may_cancel: not session.is_canceled and not session.has_shown_a_task(),
    may_replace: access.is_manager(user) and session.status() is :incomplete,
  }
}
