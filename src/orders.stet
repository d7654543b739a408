// The running orders that a manager builds, and how many sessions use each.
import calls { Seen }
import server/backend { Staff, User }
import ../share/letters { TaskId }
import ./access
import ./designs
import ./plan
import ./restrictions { ListedRestriction }
import ./reviews { AwaitedReview }
import ./state { max_orders, Order, State }
import ./tasks { TaskLabel }

pub type Planned = state.Planned

pub data OrderId { study_id: Text, number: Int }

// What a manager is looking at when they decide about an order. Their screen may be out of date, so
// the page passes this back, and the mutation refuses if it has changed.
pub data Arrangement { id: OrderId, sequence: List<TaskId>, is_used: Bool }

pub data ListedOrder {
  arrangement: Arrangement,
  planned: Planned,
  run: Int,
  is_released: Bool,
  broken: List<ListedRestriction>,
  can_be_released: Bool,
}

// The orders come with their tasks, so that the page never has a sequence that it can't draw.
pub data Board {
  tasks: List<TaskLabel>,
  orders: List<ListedOrder>,
  awaited: List<AwaitedReview>,
  balanced_count: Int,
  may_manage: Bool,
}

export query board(user: User, db: State, study_id: Text) -> Board {
  _ = access.study(db, study_id)
  described = restrictions.describe_all(db, study_id)
  labels = tasks.active_labels(db, study_id)
  awaited = reviews.awaited(db, user, study_id)
  Board {
    tasks: labels,
    orders: db.orders.all().under(study_id).to_list().map(((key, order)) => {
      broken = described.filter(it => it.restriction().is_broken_by(order.sequence))
      ListedOrder {
        arrangement: arrangement(OrderId { study_id, number: key.1 }, order),
        planned: order.planned,
        run: order.run,
        is_released: order.is_released,
        can_be_released: awaited.is_empty() and order.sequence.size >= 2 and broken.is_empty(),
        broken,
      }
    }),
    awaited,
    balanced_count: designs.balanced_count(labels.size),
    may_manage: access.is_manager(user),
  }
}

pub fn arrangement(id: OrderId, order: Order) -> Arrangement {
  Arrangement { id, sequence: order.sequence, is_used: order.is_used }
}

pub type OrderCount = Int where 1 <= it <= 60, "Add from 1 to 60 orders."

// Adds drafts that keep the restrictions, and even out the orders that are there already.
export mutation add(_: Staff, edit db: State, study_id: Text, count: OrderCount, planned: Planned) {
  var study = access.study(db, study_id)
  ids = plan.active_tasks(db, study_id)
  if ids.size < 2 {
    fail calls.invalid("A study needs two tasks before it can have orders.")
  }

  room = max_orders - db.orders.count_under(study_id)
  if count > room {
    fail calls.invalid(
      "A study can have up to {max_orders} orders, so there's room for {room} more."
    )
  }

  existing = plan.tally_of(db, study_id, :planned)
  for sequence in designs.build(ids, plan.limits(db, study_id), existing, count, planned) {
    study.orders_made += 1
    db.orders.insert((study_id, study.orders_made), Order { sequence, planned })
  }

  db.studies.put(study_id, study)
}

// `from` is the sequence that the manager began with, so that they can't undo a change unseen.
export mutation rearrange(
  _: Staff,
  edit db: State,
  id: OrderId,
  from: List<TaskId>,
  to: List<TaskId>,
) {
  var order = access.order_to_edit(db, id)
  if order.sequence != from {
    fail calls.invalid(
      "Order {id.number} has just been changed by someone else. Take another look."
    )
  }

  if to.sorted() != plan.active_tasks(db, id.study_id) {
    fail calls.invalid("An order has to have each of the study's tasks once.")
  }

  order.sequence = to
  db.orders.put((id.study_id, id.number), order)
}

export mutation set_planned(_: Staff, edit db: State, id: OrderId, planned: Planned) {
  var order = access.order(db, id)
  if planned < order.run {
    fail calls.invalid(
      "Order {id.number} has already been run {order.run.with_noun("time", "times")}."
    )
  }

  order.planned = planned
  db.orders.put((id.study_id, id.number), order)
}

// What a manager is looking at when they give up an order's remaining sessions.
pub data OrderPlan { id: OrderId, planned: Planned, run: Int, is_released: Bool }

export mutation plan_no_more(_: Staff, edit db: State, seen: Seen<OrderPlan>) {
  id = seen.value.id
  var order = access.order(db, id)
  seen.check_unchanged(OrderPlan {
    id,
    planned: order.planned,
    run: order.run,
    is_released: order.is_released,
  })

  order.planned = order.run
  db.orders.put((id.study_id, id.number), order)
}

export mutation delete(_: Staff, edit db: State, seen: Seen<Arrangement>) {
  id = seen.value.id
  seen.check_unchanged(arrangement(id, access.order_to_edit(db, id)))
  db.orders.remove((id.study_id, id.number))
}

// Brings the orders up to date once a task has joined the study or left it. One that has joined
// goes last, for the manager to place. No order is still the one that they released.
pub fn refit(edit db: State, study_id: Str, task: TaskId) {
  has_joined = plan.is_active(db, study_id, task)
  keys = db.orders.keys_in(:under(study_id))
  for done, key in keys {
    invariant every other: (Text, Int) {
      if keys[..done].has(other) {
        (old db).orders.row(other) is some(was)
          and not was.is_used
          and db.orders.row(other) is some(now)
          and is_refitted(was, now, task, has_joined)
      } else {
        db.orders.row(other) == (old db).orders.row(other)
      }
    }

    var order = db.orders.get(key) else panic("it was just listed")
    if order.is_used {
      fail calls.invalid("Testing has begun, so tasks can't join or leave this study.")
    }

    order.sequence = refitted(order.sequence, task, has_joined)
    order.is_released = false
    db.orders.put(key, order)
  }
}

spec fn is_refitted(was: Order, now: Order, task: TaskId, has_joined: Bool) -> Bool {
  now == Order { ..was, sequence: now.sequence, is_released: false }
    and only_changes(was.sequence, now.sequence, task, has_joined)
}

spec fn only_changes(before: [TaskId], after: [TaskId], task: TaskId, has_joined: Bool) -> Bool {
  (if before.all_distinct(it => it) { after.all_distinct(it => it) }) and every other: TaskId {
    after.has(other) == if other == task { has_joined } else { before.has(other) }
  }
}

fn refitted(sequence: [TaskId], task: TaskId, has_joined: Bool) -> List<TaskId> {
  claim only_changes(sequence, result, task, has_joined)

  var others = sequence.filter(other => other != task)
  if has_joined { others.push(task) }
  others
}
