import server/private_rows { Private }
import ../../share/marks { Mark }
import ../state { Order }
import ./sample {
  broken_rule, force_end, force_order, force_session, once_edited, once_ended, once_used, ready,
  released, rule_for_order, rule_for_session, sample_state, session_on, task_of,
}

test "a session starts on a released order, and uses it" {
  rule = "a session starts on a released order, and uses it"
  expect broken_rule("aoi", db => force_session(edit db, released)) == ""
  expect broken_rule("mori", db => force_session(edit db, ready)) == rule
  expect broken_rule("mori", db => db.sessions.put(("faces", 1), session_on(released))) == rule
}

test "only a session marks an order as used" {
  rule = "only a session marks an order as used"
  user = each("aoi", "mori")
  expect rule_for_order(user, each(ready, released), order => { order.is_used = true }) == rule
  expect rule_for_order(user, released, order => {
    order = Order { ..order, is_used: true, run: 1 }
  }) == "an order's count of sessions is right"

  expect broken_rule("mori", db => {
    force_order(edit db, 5, orders_made: 5)
    _ = db.orders.update(("faces", 5), order => { order.is_used = true })
  }) == rule
}

test "a session's record is never removed or rewritten" {
  rule = "a session's record is never removed or rewritten"
  expect rule_for_session("mori", it => { it.started_by = "ben" }) == rule
  expect rule_for_session("mori", it => { it.started_at += 1h }) == rule
  expect broken_rule("mori", before: once_used(), db => db.sessions.remove(("faces", 1))) == rule
}

test "a canceled session accepts no change" {
  rule = "a session's record is never removed or rewritten"
  before = once_edited(it => { it.is_canceled = true })
  expect rule_for_session("mori", before: before, it => { it.is_canceled = false }) == rule
  expect rule_for_session("mori", before: before, it => { it.marks[0] = :skipped }) == rule
}

test "a session never reopens" {
  expect rule_for_session("mori", before: once_ended(), it => { it.is_ended = false })
    == "a session's record is never removed or rewritten"
}

fn force_replacement(edit session: Session) { session.is_replaced = true }

test "only a manager can replace a session, and only an Incomplete one" {
  rule = "only a manager can replace a session, and only an Incomplete one"
  expect rule_for_session("mori", before: once_ended(), force_replacement) == ""
  expect rule_for_session("aoi", before: once_ended(), force_replacement) == rule
  complete = once_edited(it => force_end(edit it, [:done, :done, :done]))
  still_open = once_edited(it => { it.marks[0] = :failed })
  expect rule_for_session("mori", before: each(complete, still_open), force_replacement) == rule
}

test "a session gives up its place once and for good, and keeps its volunteer" {
  before = once_edited(db: once_ended(), force_replacement)
  expect before.sessions.has_conflict(("faces", 2), session_on(released))
  expect rule_for_session("mori", before: before, it => { it.is_replaced = false })
    == "a session's record is never removed or rewritten"
  expect broken_rule("mori", before: once_ended(), db => {
    _ = db.sessions.update(("faces", 1), force_replacement)
  }) == "an order's count of sessions is right"
}

test "only its team can run a study" {
  expect broken_rule("cho", db => force_session(edit db, released))
    == "only its team can run a study"
}

test "an order's count of sessions is right" {
  expect rule_for_order("mori", released, before: once_used(), order => { order.run = each(0, 2) })
    == "an order's count of sessions is right"
}

test "a session, its order and its volunteer's code belong to one study" {
  rule = "a session, its order and its volunteer's code belong to one study"
  var before = sample_state()
  before.tasks.insert(("voices", 0), task_of("cho"))

  // Cho is only on the other study's team, and would take one of this study's places.
  expect broken_rule("cho", before: before, db => {
    force_session(edit db, released)
    db.sessions.remove(("faces", 1))
    db.sessions.put(("voices", 1), session_on(released))
  }) == rule

  // Here she could read the volunteer's code.
  expect broken_rule("aoi", before: before, db => {
    force_session(edit db, released)
    db.sessions.put(("faces", 1), Session {
      ..session_on(released),
      volunteer: Private("voices", "P1"),
    })
  }) == rule
}

test "no session with a task that's Done or Failed is canceled" {
  mark = each(Mark.done, Mark.failed, Mark.skipped)
  rule = if mark is :skipped {
    ""
  } else {
    "no session with a task that's Done or Failed is canceled"
  }

  before = once_edited(it => { it.marks[1] = mark })
  expect rule_for_session("mori", before: before, it => { it.is_canceled = true }) == rule
}
