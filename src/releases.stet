// Releasing an order lets sessions start on it. No order is released while it breaks a restriction.
import calls { Seen }
import server/backend { Staff }
import ../share/letters { TaskId }
import ./access
import ./orders { Arrangement, OrderId }
import ./plan
import ./precedence { Restriction }
import ./reviews
import ./state { Order, Orders, State }
import ./tasks

export mutation release(_: Staff, edit db: State, seen: Seen<Arrangement>) {
  id = seen.value.id
  seen.check_unchanged(orders.arrangement(id, access.order(db, id)))
  check_not_held_up(db, id.study_id)
  release_order(edit db, id)
}

// Releases just the orders that the manager saw, and either all of them or none.
export mutation release_all(_: Staff, edit db: State, seen: Seen<List<Arrangement>>) {
  seen.check_unchanged(seen.value.map(it => orders.arrangement(it.id, access.order(db, it.id))))
  for arrangement in seen.value { check_not_held_up(db, arrangement.id.study_id) }
  for arrangement in seen.value { release_order(edit db, arrangement.id) }
}

fn release_order(edit db: State, id: OrderId) {
  var order = access.order(db, id)
  check_sequence(db, id, order.sequence)
  order.is_released = true
  db.orders.put((id.study_id, id.number), order)
}

fn check_not_held_up(db: State, study_id: Str) {
  claim succeeds == every task: TaskId { not reviews.holds_up(db, study_id, task) }

  waiting = reviews.holding_up(db, study_id).map(task => tasks.label(db, study_id, task))
  if waiting.is_empty() { return }
  fail calls.invalid(
    "No order can be released yet. A task that bars a withdrawn one is waiting for its "
      + "researcher's check: {waiting.map(task => Text("{task.name} ({task.owner})")).join(", ")}."
  )
}

fn check_sequence(db: State, id: OrderId, sequence: [TaskId]) {
  claim succeeds
    == (sequence.size >= 2 and plan.first_broken(db.restrictions, id.study_id, sequence) is none)

  if sequence.size < 2 {
    fail calls.invalid("Order {id.number} can't be released, since it has fewer than two tasks.")
  }

  broken = plan.first_broken(db.restrictions, id.study_id, sequence) else return
  (task, barred) =
    (tasks.label(db, id.study_id, broken.task), tasks.label(db, id.study_id, broken.barred))
  fail calls.invalid(
    "Order {id.number} can't be released, since {barred.name} comes before {task.name}. "
      + "Only {task.owner} can lift that restriction."
  )
}

export mutation take_back(_: Staff, edit db: State, id: OrderId) {
  var order = access.order(db, id)
  order.is_released = false
  db.orders.put((id.study_id, id.number), order)
}

// Takes back the released orders that run any of `barred` before `task`.
pub fn take_back_breaking(edit saved: Orders, study_id: Str, task: TaskId, barred: [TaskId]) {
  claim only_takes_back(old saved, saved, study_id, task, barred)
  claim every number: Int {
    if saved.row((study_id, number)) is some(order) and order.is_released {
      not breaks_any(order.sequence, task, barred)
    }
  }

  keys = saved.keys_in(:under(study_id))
  for done, key in keys {
    invariant only_takes_back(old saved, saved, study_id, task, barred)
    invariant every i in 0..done {
      if saved.row(keys[i]) is some(seen) and seen.is_released {
        not breaks_any(seen.sequence, task, barred)
      }
    }

    var order = saved.get(key) else continue
    if not breaks_any(order.sequence, task, barred) { continue }
    order.is_released = false
    saved.put(key, order)
  }
}

spec fn only_takes_back(
  before: Orders,
  after: Orders,
  study_id: Str,
  task: TaskId,
  barred: [TaskId],
) -> Bool {
  every key: (Text, Int) {
    after.row(key) == before.row(key)
      or (before.row(key) is some(order)
        and key.0 == study_id
        and breaks_any(order.sequence, task, barred)
        and after.row(key) == Order { ..order, is_released: false })
  }
}

fn breaks_any(sequence: [TaskId], task: TaskId, barred: [TaskId]) -> Bool {
  barred.any(other => Restriction { task, barred: other }.is_broken_by(sequence))
}
