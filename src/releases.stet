// Releasing an order lets sessions start on it. No order is released while it breaks a restriction.
import calls { Seen }
import server/backend { Staff }
import ../share/letters { TaskId }
import ./access
import ./orders { Arrangement, OrderId }
import ./plan
import ./precedence { Restriction }
import ./state { State }
import ./tasks

export mutation release(_: Staff, edit db: State, seen: Seen<Arrangement>) {
  id = seen.value.id
  seen.check_unchanged(orders.arrangement(id, access.order(db, id)))
  release_order(edit db, id)
}

// Releases just the orders that the manager saw, and either all of them or none.
export mutation release_all(_: Staff, edit db: State, seen: Seen<List<Arrangement>>) {
  seen.check_unchanged(seen.value.map(it => orders.arrangement(it.id, access.order(db, it.id))))
  for arrangement in seen.value { release_order(edit db, arrangement.id) }
}

fn release_order(edit db: State, id: OrderId) {
  var order = access.order(db, id)
  check_keeps_restrictions(db, id, order.sequence)
  order.is_released = true
  db.orders.put((id.study_id, id.number), order)
}

fn check_keeps_restrictions(db: State, id: OrderId, sequence: [TaskId]) {
  broken =
    plan.restrictions(db, id.study_id).first_where(it => it.is_broken_by(sequence)) else return
  (task, barred) =
    (tasks.label(db, id.study_id, broken.task), tasks.label(db, id.study_id, broken.barred))
  fail calls.invalid(
    "Order {id.number} can't be released, since {barred.name} comes before {task.name}. "
      + "Only {task.owner} can lift that restriction."
  )
}

export mutation take_back(_: Staff, edit db: State, id: OrderId) {
  var order = access.order(db, id)
  order.is_released = false
  db.orders.put((id.study_id, id.number), order)
}

// Saves a restriction, and takes back the released orders that break it.
pub fn impose(edit db: State, study_id: Str, restriction: Restriction, reason: state.Reason) {
  for key in db.orders.all().under(study_id).keys() {
    var order = db.orders.get(key) else continue
    if not restriction.is_broken_by(order.sequence) { continue }
    order.is_released = false
    db.orders.put(key, order)
  }

  db.restrictions.put((study_id, restriction.task, restriction.barred), reason)
}
