// Reads a study's tasks, restrictions and orders as plain values.
import ../share/letters { TaskId }
import ./precedence { Precedence, Restriction }
import ./state { Restrictions, State }
import ./tally { WeightedOrder }

pub fn is_active(db: State, study_id: Str, task: TaskId) -> Bool {
  db.tasks.get((study_id, task)) is some(saved) and not saved.is_withdrawn
}

// The tasks that haven't been withdrawn, from A onward.
pub fn active_tasks(db: State, study_id: Str) -> List<TaskId> {
  db.tasks.all()
    .under(study_id)
    .keys()
    .map(key => key.1)
    .filter(task => is_active(db, study_id, task))
}

// Testing has begun once any order has been used.
pub fn has_begun(db: State, study_id: Str) -> Bool {
  db.orders.all().under(study_id).values().any(order => order.is_used)
}

pub fn has_task_of(db: State, study_id: Str, user_id: Str) -> Bool {
  claim result == any id: TaskId {
    db.tasks.row((study_id, id)) is some(task)
      and task.owner_id == user_id
      and not task.is_withdrawn
  }

  db.tasks.all()
    .under(study_id)
    .values()
    .any(task => task.owner_id == user_id and not task.is_withdrawn)
}

fn restrictions_in(saved: Restrictions, study_id: Str) -> List<Restriction> {
  saved.all().under(study_id).keys().map(key => Restriction { task: key.1, barred: key.2 })
}

// A restriction lies dormant while either of its tasks is withdrawn.
pub fn active_restrictions(db: State, study_id: Str) -> List<Restriction> {
  restrictions_in(db.restrictions, study_id)
    .filter(it => is_active(db, study_id, it.task) and is_active(db, study_id, it.barred))
}

pub fn limits(db: State, study_id: Str) -> Precedence {
  Precedence.without_contradictions(active_restrictions(db, study_id))
}

pub fn first_broken(saved: Restrictions, study_id: Str, sequence: [TaskId]) -> Restriction? {
  claim (result is none) == every task: TaskId {
    every barred: TaskId {
      if saved.row((study_id, task, barred)) is not none {
        not Restriction { task, barred }.is_broken_by(sequence)
      }
    }
  }

  restrictions_in(saved, study_id).first_where(it => it.is_broken_by(sequence))
}

// Which of an order's sessions it's weighted by.
pub type Basis = planned | run

pub fn weighted_orders(db: State, study_id: Str, basis: Basis) -> List<WeightedOrder> {
  db.orders.all().under(study_id).values().map(order => WeightedOrder {
    sequence: order.sequence,
    sessions: if basis is :planned { order.planned } else { order.run },
  })
}
