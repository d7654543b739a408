// The data on which the tests in this folder break each rule on purpose. The mutations never do, so
// nothing else would notice if a rule were weakened or removed.
import server/private_rows { Private }
import server/saved_state
import ../../share/marks { Mark }
import ../roles { Role }
import ../state { Order, Session, State, Study, StudyDetails, Task, TaskDetails }
import ../volunteer_codes { VolunteerCode }

pub const blocked: (Text, Int) = ("faces", 1)
pub const ready: (Text, Int) = ("faces", 2)
pub const released: (Text, Int) = ("faces", 3)

// Aoi has task 0, and has barred task 1 from coming before it. Order 4 has been deleted, and the
// other study is empty.
pub fn sample_state() -> State {
  var sample = State {}
  sample.studies.insert("faces", study_with(orders_made: 4))
  sample.studies.insert("voices", study_with(orders_made: 0))
  sample.tasks.insert(("faces", 0), task_of("aoi"))
  sample.tasks.insert(("faces", 1), task_of("ben"))
  sample.restrictions.insert(("faces", 0, 1), "Same faces")
  sample.tasks.insert(("faces", 2), task_of("ben"))
  sample.orders.insert(blocked, Order { sequence: [1, 0, 2], planned: 4 })
  sample.orders.insert(released, Order { sequence: [2, 0, 1], planned: 4, is_released: true })
  sample.orders.insert(ready, Order { sequence: [0, 1, 2], planned: 4 })
  sample
}

pub fn study_with(orders_made: Int) -> Study {
  Study { details: StudyDetails { title: "Faces", notes: "" }, orders_made }
}

pub fn task_of(owner_id: Str, name: Str = "Memory", is_withdrawn: Bool = false) -> Task {
  Task { owner_id, details: TaskDetails { name, minutes: 5, notes: "" }, is_withdrawn }
}

// Returns the rule that stops `user_id` from making this edit, or "" if none does. Mori is the only
// manager.
pub fn broken_rule(
  user_id: Str,
  before: State = sample_state(),
  make_edit: fn(edit State),
) -> Text {
  role: Role = if user_id == "mori" { :manager } else { :researcher }
  var after = copy before, tx = saved_state.fake_tx(user_id, Moment.epoch(), role.rank())
  make_edit(edit after)
  saved_state.run_rules(before, after, edit tx)
  if tx.broken_rule is some(rule) { "{rule.text()}" } else { "" }
}

// Returns the rule that stops `user_id` from making this edit to an order.
pub fn rule_for_order(
  user_id: Str,
  key: (Text, Int),
  before: State = sample_state(),
  make_edit: fn(edit Order),
) -> Text {
  broken_rule(user_id, before: before, db => { _ = db.orders.update(key, make_edit) })
}

pub fn force_order(edit db: State, number: Int, orders_made: Int) {
  db.orders.put(("faces", number), Order { sequence: [0, 1, 2], planned: 1 })
  db.studies.put("faces", study_with(orders_made))
}

pub fn session_on(order: (Text, Int), volunteer: Str = "P1") -> Session {
  Session {
    study_id: order.0,
    order_number: order.1,
    volunteer: Private(order.0, VolunteerCode.of(volunteer) else panic("too long")),
    started_by: "aoi",
    started_at: Moment.epoch(),
  }
}

// Records a session without any of the mutation's checks.
pub fn force_session(edit db: State, key: (Text, Int)) {
  db.sessions.put(("faces", 1), session_on(key))
  _ = db.orders.update(key, order => { order = Order { ..order, is_used: true, run: 1 } })
}

pub fn once_used() -> State {
  var sample = sample_state()
  force_session(edit sample, released)
  sample
}

// Returns the rule that stops `user_id` from making this edit to the session.
pub fn rule_for_session(
  user_id: Str,
  before: State = once_used(),
  make_edit: fn(edit Session),
) -> Text {
  broken_rule(user_id, before: before, db => force_edit(edit db, make_edit))
}

// Keeps the order's count right, so that the rule about that isn't the one to object.
pub fn force_edit(edit db: State, make_edit: fn(edit Session)) {
  _ = db.sessions.update(("faces", 1), make_edit)
  run = db.sessions.all().values().count(session => session.holds_a_place())
  _ = db.orders.update(released, order => { order.run = run })
}

pub fn once_edited(take db: State = once_used(), make_edit: fn(edit Session)) -> State {
  force_edit(edit db, make_edit)
  db
}

// Ends the session with these marks for its three tasks.
pub fn force_end(edit session: Session, marks: [Mark?]) {
  for task, mark in marks { session.marks[task] = mark }
  session.is_ended = true
}

pub fn once_ended() -> State {
  once_edited(it => force_end(edit it, [:done, :done, :skipped]))
}
