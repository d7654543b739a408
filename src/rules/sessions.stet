// The rules about starting, canceling and replacing a session. Its marks and its code have theirs
// in marks.stet and codes.stet.
import server/saved_state { Checks, Tx }
import ../plan
import ../state { Session, State }
import ./common { is_by_manager }

pub inline fn sessions_use_released_orders(before: State, after: State, edit tx: Tx) {
  holds = after.sessions.all_new_values(
    before.sessions,
    session => (copy session.study_id, session.order_number),
    key => after.orders.get(key) is some(order) and order.is_released and order.is_used,
  )

  kept = tx.keeps_rule("a session starts on a released order, and uses it", holds)
  proved require kept
}

// `runs_add_up` ties `run` to the sessions' records, so this takes a record too.
pub inline fn only_sessions_use_orders(before: State, after: State, edit tx: Tx) {
  holds = after.orders.all_changes(before.orders, (_, old_order, new_order) => {
    order = new_order else return true
    not order.is_used or old_order?.is_used == true or order.run > 0
  })

  kept = tx.keeps_rule("only a session marks an order as used", holds)
  proved require kept
}

// What's recorded at a session's start stays, apart from its code, which has its own rules. Ending
// it and replacing it are final, and nothing changes once it has been canceled.
pub inline fn sessions_are_fixed(before: State, after: State, edit tx: Tx) {
  holds = after.sessions.all_changes(before.sessions, (_, old_session, new_session) => {
    previous = old_session else return true
    session = new_session else return false
    not previous.is_canceled
      and session == Session {
        ..previous,
        volunteer: session.volunteer,
        marks: session.marks,
        is_ended: previous.is_ended or session.is_ended,
        is_replaced: previous.is_replaced or session.is_replaced,
        is_canceled: session.is_canceled,
      }
  })

  kept = tx.keeps_rule("a session's record is never removed or rewritten", holds)
  proved require kept
}

pub inline fn replacements_are_managed(before: State, after: State, edit tx: Tx) {
  holds = after.sessions.all_changes(before.sessions, (_, old_session, new_session) => {
    if new_session?.is_replaced != true or old_session?.is_replaced == true { return true }
    previous = old_session else return false
    is_by_manager(tx)
      and previous.is_ended
      and previous.marks.any(mark => mark is not none and mark != :done)
  })

  kept = tx.keeps_rule("only a manager can replace a session, and only an Incomplete one", holds)
  proved require kept
}

pub inline fn sessions_are_by_team(before: State, after: State, edit tx: Tx) {
  holds = is_by_manager(tx) or after.sessions.all_changes(before.sessions, (key, _, _) => {
    plan.has_task_of(before, key.0, tx.user_id)
  })

  kept = tx.keeps_rule("only its team can run a study", holds)
  proved require kept
}

pub inline fn runs_add_up(before: State, after: State, edit checks: Checks) {
  holds = after.sessions.totals_match(
    before.sessions,
    key: session => (copy session.study_id, session.order_number),
    amount: session => if session.is_canceled or session.is_replaced { 0 } else { 1 },
    totals: after.orders,
    totals_before: before.orders,
    total: order => order.run,
  )

  kept = checks.keeps_rule("an order's count of sessions is right", holds)
  proved require kept
}

// The team rule reads a session's key, the rules about orders read its `study_id`, and
// `access.volunteer` reads its code's owner. They only add up if those name the same study. A
// proof starts from any rows at all, so this lets off one that was wrong already. A start doesn't,
// since every row is new then.
pub inline fn sessions_have_one_study(before: State, after: State, edit checks: Checks) {
  holds = after.sessions.all_changes(before.sessions, (key, old_session, new_session) => {
    session = new_session else return true
    is_filed_under(session, key.0)
      or (old_session is some(previous) and not is_filed_under(previous, key.0))
  })

  kept =
    checks.keeps_rule("a session, its order and its volunteer's code belong to one study", holds)
  proved require kept
}

fn is_filed_under(session: Session, study_id: Str) -> Bool {
  session.study_id == study_id and session.volunteer.owner == study_id
}

pub inline fn canceled_sessions_showed_nothing(before: State, after: State, edit checks: Checks) {
  holds = after.sessions.all_changes(before.sessions, (_, _, new_session) => {
    session = new_session else return true
    not session.is_canceled or session.marks.all(mark => mark is none | some(:skipped))
  })

  kept = checks.keeps_rule("no session with a task that's Done or Failed is canceled", holds)
  proved require kept
}
