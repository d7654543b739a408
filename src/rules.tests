// These tests break each rule on purpose. The mutations never do, so nothing else would notice if a
// rule were weakened or removed.
import server/private_rows { Private }
import server/saved_state
import ../share/letters { TaskId }
import ../share/marks { Mark }
import ./orders
import ./roles { Role }
import ./state {
  CodeCorrection, Correction, Order, Replaced, Session, State, Study, StudyDetails, Task,
  TaskDetails, VolunteerCode,
}

const blocked: (Text, Int) = ("faces", 1)
const ready: (Text, Int) = ("faces", 2)
const released: (Text, Int) = ("faces", 3)

// Aoi has task 0, and has barred task 1 from coming before it. Order 4 has been deleted, and the
// other study is empty.
fn sample_state() -> State {
  var sample = State {}
  sample.studies.insert("faces", study_with(orders_made: 4))
  sample.studies.insert("voices", study_with(orders_made: 0))
  sample.tasks.insert(("faces", 0), task_of("aoi"))
  sample.tasks.insert(("faces", 1), task_of("ben"))
  sample.restrictions.insert(("faces", 0, 1), "Same faces")
  sample.tasks.insert(("faces", 2), task_of("ben"))
  sample.orders.insert(blocked, Order { sequence: [1, 0, 2], planned: 4 })
  sample.orders.insert(released, Order { sequence: [2, 0, 1], planned: 4, is_released: true })
  sample.orders.insert(ready, Order { sequence: [0, 1, 2], planned: 4 })
  sample
}

fn study_with(orders_made: Int) -> Study {
  Study { details: StudyDetails { title: "Faces", notes: "" }, orders_made }
}

fn task_of(owner_id: Str, name: Str = "Memory", is_withdrawn: Bool = false) -> Task {
  Task { owner_id, details: TaskDetails { name, minutes: 5, notes: "" }, is_withdrawn }
}

// Returns the rule that stops `user_id` from making this edit, or "" if none does. Mori is the only
// manager.
fn broken_rule(user_id: Str, before: State = sample_state(), make_edit: fn(edit State)) -> Text {
  role: Role = if user_id == "mori" { :manager } else { :researcher }
  var after = copy before, tx = saved_state.fake_tx(user_id, Moment.epoch(), role.rank())
  make_edit(edit after)
  saved_state.run_rules(before, after, edit tx)
  if tx.broken_rule is some(rule) { "{rule.text()}" } else { "" }
}

test "only a manager can set someone else's name" {
  expect broken_rule(each("aoi", "mori"), db => db.names.put("aoi", "Aoi")) == ""
  expect broken_rule("ben", db => db.names.put("aoi", "Aoi"))
    == "only a manager can set someone else's name"
}

test "only a manager can change a study" {
  expect broken_rule("mori", db => db.studies.remove("voices")) == ""
  expect broken_rule("aoi", db => db.studies.remove("voices"))
    == "only a manager can change a study"
}

test "a study that has had a task is never deleted" {
  rule = "a study that has had a task is never deleted"
  var before = sample_state()
  before.tasks.insert(("voices", 0), task_of("aoi", is_withdrawn: each(false, true)))
  expect broken_rule("mori", before: before, db => db.studies.remove("voices")) == rule
  expect broken_rule("aoi", db => db.tasks.put(("voices", 0), task_of("aoi"))) == ""
  expect broken_rule("aoi", db => db.tasks.put(("gone", 0), task_of("aoi"))) == rule
}

test "a task stays its researcher's own" {
  rule = "a task stays its researcher's own"
  renamed = task_of("aoi", name: "Recall")
  expect broken_rule("aoi", db => db.tasks.put(("faces", 0), renamed)) == ""
  expect broken_rule(each("ben", "mori"), db => db.tasks.put(("faces", 0), renamed)) == rule
  expect broken_rule("mori", db => db.tasks.put(("faces", 0), task_of("mori"))) == rule
  expect broken_rule("mori", db => db.tasks.put(("other", 0), task_of("aoi"))) == rule
  expect broken_rule("aoi", db => db.tasks.remove(("faces", 0))) == rule

  withdrawn = task_of("aoi", is_withdrawn: true)
  expect broken_rule("mori", db => {
    db.tasks.put(("faces", 0), withdrawn)
    orders.refit(edit db, "faces", 0)
  }) == ""

  expect broken_rule("ben", db => db.tasks.put(("faces", 0), withdrawn)) == rule
}

test "only a task's researcher can add or lift a restriction on it" {
  rule = "only a task's researcher can add or lift a restriction on it"
  expect broken_rule("aoi", db => db.restrictions.remove(("faces", 0, 1))) == ""
  expect broken_rule(each("ben", "mori"), db => db.restrictions.remove(("faces", 0, 1))) == rule
  expect broken_rule(each("aoi", "mori"), db => db.restrictions.put(("faces", 1, 0), "")) == rule
}

// Returns the rule that stops `user_id` from making this edit to an order.
fn rule_for_order(
  user_id: Str,
  key: (Text, Int),
  before: State = sample_state(),
  make_edit: fn(edit Order),
) -> Text {
  broken_rule(user_id, before: before, db => { _ = db.orders.update(key, make_edit) })
}

test "only a manager can add, delete, plan or release an order" {
  user = each("mori", "aoi")
  rule = if user == "mori" {
    ""
  } else {
    "only a manager can add, delete, plan or release an order"
  }

  expect rule_for_order(user, blocked, order => { order.planned = 9 }) == rule
  expect broken_rule(user, db => db.orders.remove(blocked)) == rule
  expect rule_for_order(user, ready, order => { order.is_released = true }) == rule
  expect broken_rule("mori", db => force_order(edit db, 5, orders_made: 5)) == ""
  expect broken_rule("aoi", db => force_order(edit db, 5, orders_made: 4))
    == "only a manager can add, delete, plan or release an order"
}

fn force_order(edit db: State, number: Int, orders_made: Int) {
  db.orders.put(("faces", number), Order { sequence: [0, 1, 2], planned: 1 })
  db.studies.put("faces", study_with(orders_made))
}

test "an order's number is never given out again" {
  rule = "an order's number is never given out again"
  expect broken_rule("mori", db => force_order(edit db, 4, orders_made: each(4, 5))) == rule

  // Each of these would let a later change reuse a number.
  expect broken_rule("mori", db => force_order(edit db, 5, orders_made: 4)) == rule
  expect broken_rule("mori", db => db.studies.put("faces", study_with(orders_made: 3))) == rule
  expect broken_rule("mori", db => db.studies.remove("faces")) == rule
}

fn force_take_back(edit db: State) {
  _ = db.orders.update(released, order => { order.is_released = false })
}

test "a researcher only takes back an order by a restriction, or a task that joins or leaves" {
  rule = "a researcher only takes back an order by a restriction, or a task that joins or leaves"
  expect broken_rule("mori", force_take_back) == ""
  expect broken_rule("aoi", force_take_back) == rule

  // The order is CAB, so it breaks only the first of these restrictions.
  (user, key, expected) = each(("aoi", ("faces", 0, 2), ""), ("ben", ("faces", 2, 0), rule))
  expect broken_rule(user, db => {
    db.restrictions.put(key, "")
    force_take_back(edit db)
  }) == expected

  expect broken_rule("cho", db => {
    db.tasks.put(("faces", 3), task_of("cho"))
    orders.refit(edit db, "faces", 3)
  }) == ""

  // Neither renaming a task nor joining another study is a cause.
  expect broken_rule("aoi", db => {
    db.tasks.put((each("faces", "voices"), 0), task_of("aoi", name: "Recall"))
    force_take_back(edit db)
  }) == rule
}

test "only a manager can rearrange an order" {
  expect rule_for_order("mori", blocked, order => order.sequence.reverse()) == ""
  expect rule_for_order("aoi", blocked, order => order.sequence.reverse())
    == "only a manager can rearrange an order"
}

test "an order has each task once" {
  rule = "an order has each task once"
  expect rule_for_order("mori", blocked, order => order.sequence.truncate(2)) == rule
  expect rule_for_order("mori", blocked, order => { order.sequence[0] = 2 }) == rule
  expect broken_rule("aoi", db => db.tasks.put(("faces", 3), task_of("aoi"))) == rule
}

test "no order is released while it breaks a restriction" {
  rule = "no order is released while it breaks a restriction"
  expect rule_for_order("mori", blocked, order => { order.is_released = true }) == rule
  expect rule_for_order("mori", ready, order => {
    order.sequence.reverse()
    order.is_released = true
  }) == rule

  expect broken_rule("aoi", db => db.restrictions.put(("faces", 0, 2), "")) == rule
  expect broken_rule("ben", db => db.restrictions.put(("faces", 2, 0), "")) == ""
}

test "a released order is taken back before it's edited or deleted" {
  rule = "a released order is taken back before it's edited or deleted"
  expect rule_for_order("mori", released, order => order.sequence.swap(0, 1)) == rule
  expect broken_rule("mori", db => db.orders.remove(released)) == rule
}

// Returns the rule that stops the manager from releasing an order once these tasks are withdrawn.
fn rule_for_release(withdrawn: [TaskId], take before: State = sample_state()) -> Text {
  for id in withdrawn {
    _ = before.tasks.update(("faces", id), task => { task.is_withdrawn = true })
    orders.refit(edit before, "faces", id)
  }

  rule_for_order("mori", ready, before: before, order => { order.is_released = true })
}

test "a release waits for the check of a task that bars a withdrawn one" {
  expect rule_for_release([1])
    == "a release waits for the check of a task that bars a withdrawn one"
  expect rule_for_release([each(0, 2)]) == ""

  var checked = sample_state()
  _ = checked.tasks.update(("faces", 0), task => {
    task.reviewed = [state.TaskVersion { task: 2, revision: 1 }]
  })

  expect rule_for_release([1], before: checked) == ""
}

test "an order needs two tasks to be released" {
  rule = "an order needs two tasks to be released"
  expect rule_for_release([2]) == ""
  expect rule_for_release([1, 2]) == rule and rule_for_release([0, 1, 2]) == rule
}

fn session_on(order: (Text, Int), volunteer: Str = "P1") -> Session {
  Session {
    study_id: order.0,
    order_number: order.1,
    volunteer: Private(order.0, VolunteerCode.of(volunteer) else panic("too long")),
    started_by: "aoi",
    started_at: Moment.epoch(),
  }
}

// Records a session without any of the mutation's checks.
fn force_session(edit db: State, key: (Text, Int)) {
  db.sessions.put(("faces", 1), session_on(key))
  _ = db.orders.update(key, order => { order = Order { ..order, is_used: true, run: 1 } })
}

fn once_used() -> State {
  var sample = sample_state()
  force_session(edit sample, released)
  sample
}

test "a session starts on a released order, and uses it" {
  rule = "a session starts on a released order, and uses it"
  expect broken_rule("aoi", db => force_session(edit db, released)) == ""
  expect broken_rule("mori", db => force_session(edit db, ready)) == rule
  expect broken_rule("mori", db => db.sessions.put(("faces", 1), session_on(released))) == rule
}

test "saved sessions whose codes only look alike don't keep the store from opening" {
  sessions = once_used().sessions
  expect sessions.has_conflict(("faces", 2), session_on(released, volunteer: "ｐ１"))
  expect not sessions.has_conflict(("faces", 2), session_on(released, volunteer: "P1\u{200b}"))
}

test "only a session marks an order as used" {
  rule = "only a session marks an order as used"
  user = each("aoi", "mori")
  expect rule_for_order(user, each(ready, released), order => { order.is_used = true }) == rule
  expect rule_for_order(user, released, order => {
    order = Order { ..order, is_used: true, run: 1 }
  }) == "an order's count of sessions is right"

  expect broken_rule("mori", db => {
    force_order(edit db, 5, orders_made: 5)
    _ = db.orders.update(("faces", 5), order => { order.is_used = true })
  }) == rule
}

test "a session, its order and its volunteer's code belong to one study" {
  rule = "a session, its order and its volunteer's code belong to one study"
  var before = sample_state()
  before.tasks.insert(("voices", 0), task_of("cho"))

  // Cho is only on the other study's team, and would take one of this study's places.
  expect broken_rule("cho", before: before, db => {
    force_session(edit db, released)
    db.sessions.remove(("faces", 1))
    db.sessions.put(("voices", 1), session_on(released))
  }) == rule

  // Here she could read the volunteer's code.
  expect broken_rule("aoi", before: before, db => {
    force_session(edit db, released)
    db.sessions.put(("faces", 1), Session {
      ..session_on(released),
      volunteer: Private("voices", "P1"),
    })
  }) == rule
}

test "only its team can run a study" {
  expect broken_rule("cho", db => force_session(edit db, released))
    == "only its team can run a study"
}

test "an order that's been used is never edited or deleted" {
  rule = "an order that's been used is never edited or deleted"
  expect rule_for_order("mori", released, before: once_used(), order => order.sequence.swap(0, 1))
    == rule
  expect rule_for_order("mori", released, before: once_used(), order => {
    order = Order { ..order, is_used: false, run: 0 }
  }) == rule

  expect broken_rule("mori", before: once_used(), db => db.orders.remove(released)) == rule
}

test "a session's record is never removed or rewritten" {
  rule = "a session's record is never removed or rewritten"
  expect rule_for_session("mori", it => { it.started_by = "ben" }) == rule
  expect rule_for_session("mori", it => { it.started_at += 1h }) == rule
  expect broken_rule("mori", before: once_used(), db => db.sessions.remove(("faces", 1))) == rule
}

// Returns the rule that stops `user_id` from making this edit to the session.
fn rule_for_session(
  user_id: Str,
  before: State = once_used(),
  make_edit: fn(edit Session),
) -> Text {
  broken_rule(user_id, before: before, db => force_edit(edit db, make_edit))
}

// Keeps the order's count right, so that the rule about that isn't the one to object.
fn force_edit(edit db: State, make_edit: fn(edit Session)) {
  _ = db.sessions.update(("faces", 1), make_edit)
  run = db.sessions.all().values().count(session => session.holds_a_place())
  _ = db.orders.update(released, order => { order.run = run })
}

fn once_edited(take db: State = once_used(), make_edit: fn(edit Session)) -> State {
  force_edit(edit db, make_edit)
  db
}

test "a canceled session accepts no change" {
  rule = "a session's record is never removed or rewritten"
  before = once_edited(it => { it.is_canceled = true })
  expect rule_for_session("mori", before: before, it => { it.is_canceled = false }) == rule
  expect rule_for_session("mori", before: before, it => { it.marks[0] = :skipped }) == rule
}

test "only a session's own tasks are marked" {
  expect rule_for_session("ben", it => { it.marks[0] = :done }) == ""
  expect rule_for_session("cho", it => { it.marks[0] = :done }) == "only its team can run a study"
  expect rule_for_session("ben", it => { it.marks[3] = :done })
    == "only a session's own tasks are marked"
}

test "no session with a task that's Done or Failed is canceled" {
  mark = each(Mark.done, Mark.failed, Mark.skipped)
  rule = if mark is :skipped {
    ""
  } else {
    "no session with a task that's Done or Failed is canceled"
  }

  before = once_edited(it => { it.marks[1] = mark })
  expect rule_for_session("mori", before: before, it => { it.is_canceled = true }) == rule
}

// Ends the session with these marks for its three tasks.
fn force_end(edit session: Session, marks: [Mark?]) {
  for task, mark in marks { session.marks[task] = mark }
  session.is_ended = true
}

test "ending a session marks every task, and overwrites no mark" {
  rule = "ending a session marks every task, and overwrites no mark"
  before = once_edited(it => { it.marks[0] = :failed })
  expect rule_for_session("ben", before: before, it => force_end(edit it, [
    :failed, :done, :skipped,
  ])) == ""
  expect rule_for_session("ben", before: before, it => force_end(edit it, [:done, :done, :done]))
    == rule
  expect rule_for_session("ben", before: before, it => force_end(edit it, [:failed, :done, none]))
    == rule
  expect rule_for_session("ben", before: before, it => force_end(edit it, [
    :failed, :done, :failed,
  ])) == rule
}

fn once_ended() -> State {
  once_edited(it => force_end(edit it, [:done, :done, :skipped]))
}

test "a session never reopens" {
  expect rule_for_session("mori", before: once_ended(), it => { it.is_ended = false })
    == "a session's record is never removed or rewritten"
}

// Of Aoi's task, from Done to Failed.
fn correction_by(user_id: Str) -> Correction {
  Correction {
    task: 0,
    was: :done,
    now: :failed,
    by: user_id,
    at: Moment.epoch(),
    reason: "Crashed",
  }
}

// Marks Aoi's task Failed, and records it with `correction`.
fn rule_for_correction(user_id: Str, correction: Correction, before: State = once_ended()) -> Text {
  broken_rule(user_id, before: before, db => {
    force_edit(edit db, it => { it.marks[0] = :failed })
    db.corrections.put(("faces", 1, 1), correction)
  })
}

test "an ended session's marks change only by a correction" {
  rule = "an ended session's marks change only by a correction"
  mark = each(some(Mark.failed), none)
  expect rule_for_session("mori", before: once_ended(), it => { it.marks[0] = mark }) == rule
  expect rule_for_correction("mori", Correction { ..correction_by("mori"), task: 1 }) == rule
}

test "a correction is never altered or lost" {
  rule = "a correction is never altered or lost"
  var before = once_ended()
  before.corrections.put(("faces", 1, 1), correction_by("aoi"))
  expect broken_rule("mori", before: before, db => db.corrections.remove(("faces", 1, 1))) == rule
  expect broken_rule("aoi", before: before, db => {
    _ = db.corrections.update(("faces", 1, 1), it => { it.reason = "Fell asleep" })
  }) == rule
}

test "a correction says what changed, who changed it and when" {
  rule = "a correction says what changed, who changed it and when"
  true_one = correction_by("aoi")
  for correction in [
    Correction { ..true_one, was: :skipped },
    Correction { ..true_one, now: :skipped },
    Correction { ..true_one, by: "mori" },
    Correction { ..true_one, at: Moment.epoch() + 1h },
  ] {
    expect rule_for_correction("aoi", correction) == rule
  }

  still_open = once_edited(it => { it.marks[0] = :done })
  expect rule_for_correction("aoi", true_one, before: still_open) == rule
}

test "only a task's researcher or a manager can correct its mark" {
  for user in ["aoi", "mori"] { expect rule_for_correction(user, correction_by(user)) == "" }
  expect rule_for_correction("ben", correction_by("ben"))
    == "only a task's researcher or a manager can correct its mark"
}

fn code_of(volunteer: VolunteerCode) -> Private<VolunteerCode> { Private("faces", volunteer) }

// From P1 to P2.
fn code_correction_by(user_id: Str) -> CodeCorrection {
  CodeCorrection { was: code_of("P1"), now: code_of("P2"), by: user_id, at: Moment.epoch() }
}

// Changes the session's code to P2, and records it with `correction`.
fn force_code(edit db: State, correction: CodeCorrection) {
  force_edit(edit db, it => { it.volunteer = code_of("P2") })
  db.code_corrections.put(("faces", 1, 1), correction)
}

fn rule_for_code(user_id: Str, correction: CodeCorrection, before: State = once_used()) -> Text {
  broken_rule(user_id, before: before, db => force_code(edit db, correction))
}

test "a session's code changes only by a correction from its team, and not once it's canceled" {
  expect rule_for_session("mori", it => { it.volunteer = code_of("P2") })
    == "a session's code changes only by a correction"
  for user in ["aoi", "ben", "mori"] { expect rule_for_code(user, code_correction_by(user)) == "" }
  expect rule_for_code("cho", code_correction_by("cho")) == "only its team can run a study"

  canceled = once_edited(it => { it.is_canceled = true })
  expect rule_for_code("mori", code_correction_by("mori"), before: canceled)
    == "a session's record is never removed or rewritten"
}

test "correcting a code changes nothing else about the session" {
  expect broken_rule("aoi", before: once_used(), db => {
    force_code(edit db, code_correction_by("aoi"))
    force_edit(edit db, it => { it.marks[0] = :done })
  }) == "correcting a code changes nothing else about the session"
}

test "a code's correction is never altered or lost" {
  rule = "a code's correction is never altered or lost"
  var before = once_used()
  force_code(edit before, code_correction_by("aoi"))
  expect broken_rule("mori", before: before, db => db.code_corrections.remove(("faces", 1, 1)))
    == rule
  expect broken_rule("mori", before: before, db => force_code(edit db, code_correction_by("mori")))
    == rule
}

test "a code's correction says what changed, who changed it and when" {
  rule = "a code's correction says what changed, who changed it and when"
  true_one = code_correction_by("aoi")
  for correction in [
    CodeCorrection { ..true_one, was: code_of("P3") },
    CodeCorrection { ..true_one, now: code_of("P3") },
    CodeCorrection { ..true_one, was: Private("voices", "P1") },
    CodeCorrection { ..true_one, by: "mori" },
    CodeCorrection { ..true_one, at: Moment.epoch() + 1h },
  ] {
    expect rule_for_code("aoi", correction) == rule
  }

  // This leaves the session as it was, so the rule about its team wouldn't see it.
  empty = CodeCorrection { ..code_correction_by("cho"), now: code_of("P1") }
  expect broken_rule(
    "cho",
    before: once_used(),
    db => db.code_corrections.put(("faces", 1, 1), empty),
  ) == rule
}

fn force_replacement(edit session: Session) { session.is_replaced = true }

test "only a manager can replace a session, and only an Incomplete one" {
  rule = "only a manager can replace a session, and only an Incomplete one"
  expect rule_for_session("mori", before: once_ended(), force_replacement) == ""
  expect rule_for_session("aoi", before: once_ended(), force_replacement) == rule
  complete = once_edited(it => force_end(edit it, [:done, :done, :done]))
  still_open = once_edited(it => { it.marks[0] = :failed })
  expect rule_for_session("mori", before: each(complete, still_open), force_replacement) == rule
}

test "a session gives up its place once and for good, and keeps its volunteer" {
  before = once_edited(db: once_ended(), force_replacement)
  expect before.sessions.has_conflict(("faces", 2), session_on(released))
  expect rule_for_session("mori", before: before, it => { it.is_replaced = false })
    == "a session's record is never removed or rewritten"
  expect broken_rule("mori", before: once_ended(), db => {
    _ = db.sessions.update(("faces", 1), force_replacement)
  }) == "an order's count of sessions is right"
}

test "a session keeps its tasks' details" {
  rule = "a session keeps its tasks' details"
  (memory, recall) = (task_of("aoi"), task_of("aoi", name: "Recall"))
  expect broken_rule("aoi", before: once_used(), db => db.tasks.put(("faces", 0), recall)) == rule

  (last_session, kept, expected) = each(
    (1, copy memory, ""),
    (1, copy recall, rule),
    (0, copy memory, rule),
    (2, copy memory, rule),
  )
  expect broken_rule("aoi", before: once_used(), db => {
    db.past_details.put(("faces", 0, last_session), Replaced { details: kept.details })
    db.tasks.put(("faces", 0), recall)
  }) == expected

  var edited = once_used()
  edited.past_details.put(("faces", 0, 1), Replaced { details: recall.details })
  expect broken_rule("aoi", before: edited, db => db.past_details.remove(("faces", 0, 1))) == rule
  expect broken_rule("aoi", before: edited, db => {
    db.past_details.put(("faces", 0, 1), Replaced { details: memory.details })
  }) == rule
}

test "an order's count of sessions is right" {
  expect rule_for_order("mori", released, before: once_used(), order => { order.run = each(0, 2) })
    == "an order's count of sessions is right"
}

test "the history is never rewritten" {
  var before = sample_state()
  before.history.insert(("faces", 1), state.Entry {
    by: "aoi",
    at: Moment.epoch(),
    deeds: ["Added Memory"],
  })

  expect broken_rule("mori", before: before, db => db.history.remove(("faces", 1)))
    == "the history is never rewritten"
}
