// Reads a study's tasks, restrictions and orders as plain values.
import ../share/letters { TaskId }
import ./precedence { Precedence, Restriction }
import ./state { Order, Restrictions, State }
import ./study_rows
import ./tally { Tally, WeightedOrder }

pub fn is_active(db: State, study_id: Str, task: TaskId) -> Bool {
  db.tasks.get((study_id, task)) is some(saved) and not saved.is_withdrawn
}

// The tasks that haven't been withdrawn, from A onward.
pub fn active_tasks(db: State, study_id: Str) -> List<TaskId> {
  claim every task: TaskId {
    result.has(task) == (db.tasks.row((study_id, task)) is some(saved) and not saved.is_withdrawn)
  }

  claim result.strictly_sorted((earlier, later) => earlier < later)

  keys = db.tasks.all().under(study_id).keys()
  prove every j in 0..keys.size {
    every i in 0..j { keys[i] < keys[j] }
  }

  ids = keys.map(key => key.1)
  prove every j in 0..ids.size {
    every i in 0..j { ids[i] < ids[j] }
  }

  ids.filter(task => is_active(db, study_id, task))
}

// Testing has begun once any order has been used.
pub fn has_begun(db: State, study_id: Str) -> Bool {
  claim result == has_used_order(db, study_id)

  db.orders.all().under(study_id).keys().any(key => db.orders.get(key)?.is_used == true)
}

pub spec fn has_used_order(db: State, study_id: Str) -> Bool {
  any number: Int { db.orders.row((study_id, number))?.is_used == true }
}

pub fn has_task_of(db: State, study_id: Str, user_id: Str) -> Bool {
  claim result == any id: TaskId {
    db.tasks.row((study_id, id)) is some(task)
      and task.owner_id == user_id
      and not task.is_withdrawn
  }

  db.tasks.all()
    .under(study_id)
    .values()
    .any(task => task.owner_id == user_id and not task.is_withdrawn)
}

fn restrictions_in(saved: Restrictions, study_id: Str) -> List<Restriction> {
  saved.all().under(study_id).keys().map(key => Restriction { task: key.1, barred: key.2 })
}

// A restriction lies dormant while either of its tasks is withdrawn.
pub fn active_restrictions(db: State, study_id: Str) -> List<Restriction> {
  claim every it: Restriction { result.has(it) == is_in_force(db, study_id, it) }

  restrictions_in(db.restrictions, study_id)
    .filter(it => is_active(db, study_id, it.task) and is_active(db, study_id, it.barred))
}

pub spec fn is_in_force(db: State, study_id: Str, restriction: Restriction) -> Bool {
  Restriction { task, barred } = restriction
  db.restrictions.row((study_id, task, barred)) is not none
    and db.tasks.row((study_id, task))?.is_withdrawn == false
    and db.tasks.row((study_id, barred))?.is_withdrawn == false
}

pub fn limits(db: State, study_id: Str) -> Precedence {
  Precedence.without_contradictions(active_restrictions(db, study_id))
}

pub fn first_broken(saved: Restrictions, study_id: Str, sequence: [TaskId]) -> Restriction? {
  claim (result is none) == every task: TaskId {
    every barred: TaskId {
      if saved.row((study_id, task, barred)) is not none {
        not Restriction { task, barred }.is_broken_by(sequence)
      }
    }
  }

  restrictions_in(saved, study_id).first_where(it => it.is_broken_by(sequence))
}

// Which of an order's sessions it's weighted by.
pub type Weighting = planned | run

pub fn weighted_orders(db: State, study_id: Str, weighting: Weighting) -> List<WeightedOrder> {
  claim result.size == saved_orders(db, study_id).size
  claim every i, row in saved_orders(db, study_id) {
    result[i].sequence == row.1.sequence and result[i].sessions == weight(row.1, weighting)
  }

  study_rows.all(db.orders, study_id).map(((_, order)) => WeightedOrder {
    sequence: order.sequence,
    sessions: if weighting is :planned { order.planned } else { order.run },
  })
}

pub fn tally_of(db: State, study_id: Str, weighting: Weighting) -> Tally {
  claim is_tally_of(result, db, study_id, weighting)

  Tally.of(weighted_orders(db, study_id, weighting))
}

// What the counts should be, said of the saved rows.
pub spec fn is_tally_of(counted: Tally, db: State, study_id: Str, weighting: Weighting) -> Bool {
  every task: TaskId {
    every other: TaskId {
      counted.at(task, other) == sessions_at(db, study_id, weighting, task, other)
        and counted.after(task, other) == sessions_after(db, study_id, weighting, task, other)
    }
  }
}

pub spec fn saved_orders(db: State, study_id: Str) -> [((Text, Int), Order)] {
  db.orders.entries().filter(row => row.0.0 == study_id)
}

pub spec fn weight(order: Order, weighting: Weighting) -> Int {
  match weighting {
    :planned => order.planned
    :run => order.run
  }
}

pub spec fn sessions_at(
  db: State,
  study_id: Str,
  weighting: Weighting,
  task: Int,
  position: Int,
) -> Int {
  saved_orders(db, study_id).sum(row => {
    if row.1.sequence.get(position) == task { weight(row.1, weighting) } else { 0 }
  })
}

pub spec fn sessions_after(
  db: State,
  study_id: Str,
  weighting: Weighting,
  task: TaskId,
  previous: TaskId,
) -> Int {
  saved_orders(db, study_id).sum(row => {
    tally.sessions_after(
      row.1.sequence,
      row.1.sequence.size,
      weight(row.1, weighting),
      task,
      previous,
    )
  })
}
