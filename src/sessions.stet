// A session is one volunteer sitting through a study. Starting one is what uses an order.
import calls { Seen }
import unicode
import server/backend { Staff, Tx, User }
import server/private_rows { Private }
import ../share/letters { TaskId }
import ./access
import ./orders { OrderId }
import ./past_details
import ./plan
import ./proofs/trimming
import ./rules/codes as code_rules
import ./rules/tasks as task_rules
import ./state { CodeCorrection, Order, Session, State }
import ./study_rows
import ./volunteer_codes {
  check_code_is_free, code_from, visible_part, volunteer_key, VolunteerCode,
}

// Returns the number of the released order that's furthest behind its plan, so that a study which
// stops early has still used its orders in proportion.
pub fn next_order(db: State, study_id: Str) -> Int? {
  claim if result is some(number) {
    db.orders.row((study_id, number)) is some(order)
      and order.is_released
      and order.run < order.planned
  }

  claim if result is none {
    every number: Int {
      if db.orders.row((study_id, number)) is some(order) and order.is_released {
        order.run == order.planned
      }
    }
  }

  // No other order with a place left is further behind, and a tie goes to the lowest number.
  claim if result is some(number) and db.orders.row((study_id, number)) is some(order) {
    every other_number: Int {
      if db.orders.row((study_id, other_number)) is some(other) and has_a_place(other) {
        comes_first(number, order, other_number, other)
      }
    }
  }

  var next: (Int, Order)? = none
  rows = study_rows.all(db.orders, study_id)
  for done, row in rows {
    invariant if next is some((number, best)) {
      has_a_place(best)
        and rows[..done].has(((study_id, number), best))
        and every seen in rows[..done] {
          if has_a_place(seen.1) { comes_first(number, best, seen.0.1, seen.1) }
        }
    } else {
      every seen in rows[..done] { not has_a_place(seen.1) }
    }

    (key, order) = row
    if not order.is_released or order.run == order.planned { continue }
    if next is some((_, best)) and not is_further_behind(order, best) { continue }
    next = (key.1, copy order)
  }

  next.map(chosen => chosen.0)
}

spec fn has_a_place(order: Order) -> Bool { order.is_released and order.run < order.planned }

// Compares (run + ½) / planned for two orders.
spec fn comes_first(number: Int, order: Order, other_number: Int, other: Order) -> Bool {
  lead = (2 * order.run + 1) * other.planned - (2 * other.run + 1) * order.planned
  lead < 0 or (lead == 0 and number <= other_number)
}

// This is Sainte-Laguë's method, which compares how far along each would be halfway through its
// next session.
fn is_further_behind(order: Order, other: Order) -> Bool {
  (2 * order.run + 1) * other.planned < (2 * other.run + 1) * order.planned
}

pub fn last_number(db: State, study_id: Str) -> Int? {
  claim if result is some(last) { db.sessions.row((study_id, last)) is not none }
  claim every number: Int {
    if db.sessions.row((study_id, number)) is not none { result is some(last) and number <= last }
  }

  db.sessions.all().under(study_id).reversed().limit(1).keys().first().map(key => key.1)
}

// The server picks the order, so that two people who start at once can't take the same place.
// Returns the session's number.
export mutation start(
  user: User,
  edit db: State,
  edit tx: Tx,
  study_id: Text,
  volunteer: Text,
) -> Int {
  claim if succeeds {
    db.sessions.row((study_id, result)) is some(session)
      and next_order(old db, study_id) == session.order_number
  }

  claim if succeeds {
    VolunteerCode.of(unicode.trim(visible_part(volunteer))) is some(asked)
      and db.sessions.row((study_id, result))?.volunteer == Private(study_id, asked)
  }

  // It's given its tasks' details as they are now.
  claim if succeeds and task_rules.keeps_only_the_past(old db) {
    every id: TaskId {
      if db.tasks.row((study_id, id)) is some(task) {
        past_details.is_on_record(db, study_id, result, id, task.details)
      }
    }
  }

  access.check_on_team(db, user, study_id)
  code = code_from(volunteer)
  check_code_is_free(db, study_id, code)

  order_number = next_order(db, study_id)
    else fail calls.invalid("No released order has any sessions left. Ask the lab manager.")
  var order = access.order(db, OrderId { study_id, number: order_number })
  order = Order { ..order, is_used: true, run: order.run + 1 }
  db.orders.put((study_id, order_number), order)

  number = (last_number(db, study_id) else 0) + 1
  db.sessions.insert((study_id, number), Session {
    study_id,
    order_number,
    volunteer: Private(study_id, code),
    started_by: user.id,
    started_at: tx.now,
  })

  number
}

// For a code that was mistyped. `seen` is the one that was on the screen, so that nobody can undo
// another correction unseen.
export mutation correct_code(
  user: User,
  edit db: State,
  edit tx: Tx,
  study_id: Text,
  number: Int,
  seen: Seen<Text>,
  volunteer: Text,
) {
  claim if succeeds {
    (old db).sessions.row((study_id, number)) is some(saved)
      and VolunteerCode.of(unicode.trim(visible_part(volunteer))) is some(asked)
      and db.sessions.row((study_id, number))
        == Session { ..saved, volunteer: Private(study_id, asked) }
  }

  // Every count is worked out from the orders and the sessions.
  claim identical(db, State {
    ..old db,
    sessions: db.sessions,
    code_corrections: db.code_corrections,
  })

  claim every key: (Text, Int) {
    key == (study_id, number) or identical(db.sessions.row(key), (old db).sessions.row(key))
  }

  var session = access.session_to_edit(db, user, study_id, number)
  was = access.volunteer(db, user, session.volunteer) else panic("the team was checked")
  seen.check_unchanged(was)
  code = code_from(volunteer)
  correction = CodeCorrection {
    was: session.volunteer,
    now: Private(study_id, code),
    by: user.id,
    at: tx.now,
  }

  if correction.now == correction.was {
    fail calls.invalid("That's already its code.", field: "volunteer")
  }

  // A change of case or width keeps the volunteer, even if an earlier version let in a look-alike.
  if volunteer_key(code) != volunteer_key(was) {
    check_code_is_free(db, study_id, code, apart_from: number)
  }

  session.volunteer = correction.now
  db.sessions.put((study_id, number), session)
  db.code_corrections.insert(
    (study_id, number, db.code_corrections.count_under((study_id, number)) + 1),
    correction,
  )
}

// For a session that didn't take place. Its place is free again, but its order stays used, since
// the record still refers to it.
export mutation cancel(user: User, edit db: State, study_id: Text, number: Int) {
  var session = access.session(db, user, study_id, number)
  if session.is_canceled { return }
  if session.has_shown_a_task() {
    fail calls.invalid(
      "Session {number} has a task marked Done or Failed, so it can't be canceled."
    )
  }

  if session.holds_a_place() { free_place(edit db, session) }
  session.is_canceled = true
  db.sessions.put((study_id, number), session)
}

// For a session that fell short. Another volunteer can have its place, but its own has seen the
// faces, so their code stays taken.
export mutation replace(staff: Staff, edit db: State, study_id: Text, number: Int) {
  var session = access.session_to_manage(db, staff, study_id, number)
  status = session.status()
  if status is not :incomplete {
    fail calls.invalid(
      "Session {number} is {status.label}. Only an Incomplete one can be replaced."
    )
  }

  free_place(edit db, session)
  session.is_replaced = true
  db.sessions.put((study_id, number), session)
}

fn free_place(edit db: State, session: Session) {
  var order = access.order(db, OrderId { study_id: session.study_id, number: session.order_number })
  order.run -= 1
  db.orders.put((session.study_id, session.order_number), order)
}
