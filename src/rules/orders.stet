// The rules about orders and their release.
import server/saved_state { Checks, Tx }
import ../../share/letters { TaskId }
import ../plan
import ../precedence { Restriction }
import ../reviews
import ../state { Order, Orders, State }
import ./common { is_by_manager }

pub inline fn orders_are_managed(before: State, after: State, edit tx: Tx) {
  holds = is_by_manager(tx)
    or after.orders.all_changes(before.orders, (_, old_order, new_order) => {
      new_order?.planned == old_order?.planned
        and (new_order?.is_released != true or old_order?.is_released == true)
    })

  kept = tx.keeps_rule("only a manager can add, delete, plan or release an order", holds)
  proved require kept
}

// A researcher's change takes an order back only by barring its sequence, or by having a task join
// or leave its study.
pub inline fn take_backs_have_a_cause(before: State, after: State, edit tx: Tx) {
  holds = is_by_manager(tx)
    or after.orders.all_changes(before.orders, (key, old_order, new_order) => {
      (some(previous), some(order)) = (old_order, new_order) else return true
      not previous.is_released
        or order.is_released
        or plan.first_broken(after.restrictions, key.0, previous.sequence) is not none
        or not has_same_tasks(before, after, key.0)
    })

  kept = tx.keeps_rule(
    "a researcher only takes back an order by a restriction, or a task that joins or leaves",
    holds,
  )
  proved require kept
}

inline fn has_same_tasks(before: State, after: State, study_id: Str) -> Bool {
  after.tasks.all_changes(before.tasks, (key, old_task, new_task) => {
    key.0 != study_id or (old_task?.is_withdrawn else true) == (new_task?.is_withdrawn else true)
  })
}

// A study's count of the orders that it has made never goes down, and a new order's number is one
// that the count has just passed.
pub inline fn order_numbers_are_new(before: State, after: State, edit tx: Tx) {
  holds = after.studies.all_changes(before.studies, (_, old_study, new_study) => {
    (old_study?.orders_made else 0) <= (new_study?.orders_made else 0)
  })
    and after.orders.all_changes(before.orders, (key, old_order, _) => {
      old_order is not none or orders_made(before, key.0) < key.1 <= orders_made(after, key.0)
    })

  kept = tx.keeps_rule("an order's number is never given out again", holds)
  proved require kept
}

fn orders_made(db: State, study_id: Str) -> Int { db.studies.get(study_id)?.orders_made else 0 }

pub inline fn used_orders_are_fixed(before: State, after: State, edit tx: Tx) {
  holds = after.orders.all_changes(before.orders, (_, old_order, new_order) => {
    previous = old_order else return true
    not previous.is_used
      or (new_order is some(order) and order.is_used and order.sequence == previous.sequence)
  })

  kept = tx.keeps_rule("an order that's been used is never edited or deleted", holds)
  proved require kept
}

pub inline fn released_orders_are_fixed(before: State, after: State, edit tx: Tx) {
  holds = after.orders.all_changes(before.orders, (_, old_order, new_order) => {
    previous = old_order else return true
    not previous.is_released
      or (new_order is some(order)
        and (not order.is_released or order.sequence == previous.sequence))
  })

  kept = tx.keeps_rule("a released order is taken back before it's edited or deleted", holds)
  proved require kept
}

pub inline fn releases_wait_for_reviews(before: State, after: State, edit tx: Tx) {
  holds = after.orders.all_changes(before.orders, (key, old_order, new_order) => {
    not is_release(old_order, new_order) or reviews.holding_up(before, key.0).is_empty()
  })

  kept = tx.keeps_rule("a release waits for the check of a task that bars a withdrawn one", holds)
  proved require kept
}

// This isn't an invariant, since saved data may have such an order, and still has to open.
pub inline fn releases_have_two_tasks(before: State, after: State, edit tx: Tx) {
  holds = after.orders.all_changes(before.orders, (_, old_order, new_order) => {
    order = new_order else return true
    not is_release(old_order, new_order) or order.sequence.size >= 2
  })

  kept = tx.keeps_rule("an order needs two tasks to be released", holds)
  proved require kept
}

fn is_release(old_order: Order?, new_order: Order?) -> Bool {
  new_order?.is_released == true and old_order?.is_released != true
}

// A researcher's task may join an order or leave it, but the tasks that stay don't change places.
pub inline fn sequences_are_managed(before: State, after: State, edit tx: Tx) -> Bool {
  holds = is_by_manager(tx)
    or after.orders.all_changes(before.orders, (_, old_order, new_order) => {
      (some(previous), some(order)) = (old_order, new_order) else return true
      keeps_places(previous.sequence, order.sequence)
    })

  tx.guard_rule("only a manager can rearrange an order", holds)
  holds
}

fn keeps_places(before: [TaskId], after: [TaskId]) -> Bool {
  claim if before == after { result }

  after.filter(task => before.has(task)) == before.filter(task => after.has(task))
}

// This can be broken from either side: by a change to an order, or by a new restriction.
pub inline fn releases_keep_restrictions(before: State, after: State, edit checks: Checks) {
  holds = after.orders.all_changes(before.orders, (key, old_order, new_order) => {
    order = new_order else return true
    not order.is_released
      or was_released_as(old_order, order.sequence)
      or plan.first_broken(after.restrictions, key.0, order.sequence) is none
  })
    and after.restrictions.all_changes(before.restrictions, (key, _, reason) => {
      reason is none
        or released_orders_keep(after.orders, key.0, Restriction { task: key.1, barred: key.2 })
    })

  kept = checks.keeps_rule("no order is released while it breaks a restriction", holds)
  proved require kept
}

fn was_released_as(old_order: Order?, sequence: [TaskId]) -> Bool {
  old_order is some(order) and order.is_released and order.sequence == sequence
}

fn released_orders_keep(orders: Orders, study_id: Str, restriction: Restriction) -> Bool {
  claim result == every number: Int {
    if orders.row((study_id, number)) is some(order) and order.is_released {
      not restriction.is_broken_by(order.sequence)
    }
  }

  not orders.all().under(study_id).keys().any(key => {
    orders.get(key) is some(order)
      and order.is_released
      and restriction.is_broken_by(order.sequence)
  })
}

pub inline fn orders_are_complete(before: State, after: State, edit checks: Checks) {
  holds = after.orders.all_changes(before.orders, (key, _, new_order) => {
    order = new_order else return true
    is_complete(after, key.0, order)
  })
    and after.tasks.all_changes(before.tasks, (key, _, _) => {
      after.orders.all().under(key.0).values().all(order => is_complete(after, key.0, order))
    })

  checks.guard_rule("an order has each task once", holds)
}

fn is_complete(db: State, study_id: Str, order: Order) -> Bool {
  order.sequence.sorted() == plan.active_tasks(db, study_id)
}

// The harm that the restrictions are there to prevent, said of all the rows and with none of the
// code above: no released order has a task that its researcher has barred anywhere before theirs.
pub spec fn spoils_no_task(db: State) -> Bool {
  every key: (Text, Int) {
    if db.orders.row(key) is some(order) and order.is_released {
      every later in 0..order.sequence.size {
        every earlier in 0..later {
          db.restrictions.row((key.0, order.sequence[later], order.sequence[earlier])) is none
        }
      }
    }
  }
}

// What `orders_are_complete` is there for, said in the same way: every order has each task that's
// in its study once, and no other.
pub spec fn runs_each_task_once(db: State) -> Bool {
  every key: (Text, Int) {
    if db.orders.row(key) is some(order) {
      order.sequence.all_distinct(task => task) and every task: TaskId {
        order.sequence.has(task) == (db.tasks.row((key.0, task))?.is_withdrawn == false)
      }
    }
  }
}

pub proof fn a_new_server_is_sound() {
  claim spoils_no_task(State {}) and runs_each_task_once(State {})
}
