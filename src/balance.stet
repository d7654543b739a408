// How fairly a study's orders treat each task.
import server/backend { User }
import ../share/letters { TaskId }
import ./access
import ./plan { Weighting }
import ./precedence { Precedence }
import ./state { State }
import ./tally { Tally }
import ./tasks { TaskLabel }
import ./usable

// The Balance screen's choice of what to count.
pub type Basis = planned | run | usable

// A cell is ruled out if no order can put a session in it and keep the restrictions.
pub data Cell { sessions: Int, is_ruled_out: Bool = false }

// `positions` begins with the first. `follows` has a cell for each of the rows' tasks, in order.
pub data TaskCounts { task: TaskLabel, positions: List<Cell>, follows: List<Cell> }

pub data Balance {
  sessions: Int,
  rows: List<TaskCounts>,
  position_evenness: Int?,
  follow_evenness: Int?,
}

export query counts(_user: User, db: State, study_id: Text, basis: Basis) -> Balance {
  claim succeeds == db.studies.has(study_id)
  claim if succeeds and basis is :planned { is_right(result, db, study_id, :planned) }
  claim if succeeds and basis is :run { is_right(result, db, study_id, :run) }
  claim if succeeds and basis is :usable { is_usable_data(result, db, study_id) }

  _ = access.study(db, study_id)
  match basis {
    :planned => weighted_counts(db, study_id, :planned)
    :run => weighted_counts(db, study_id, :run)
    :usable => usable_counts(db, study_id)
  }
}

fn weighted_counts(db: State, study_id: Str, weighting: Weighting) -> Balance {
  claim is_right(result, db, study_id, weighting)

  ids = plan.active_tasks(db, study_id)
  counted = plan.tally_of(db, study_id, weighting)
  limits = plan.limits(db, study_id)
  Balance {
    sessions: plan.weighted_orders(db, study_id, weighting).sum(order => order.sessions),
    rows: ids.map(id => task_counts(tasks.label(db, study_id, id), ids, counted, limits)),
    position_evenness: counted.position_evenness(ids.size),
    follow_evenness: counted.follow_evenness(ids.size),
  }
}

// Nothing is ruled out, since a skipped task can put any other first, and sessions of different
// lengths have no even share to measure against.
fn usable_counts(db: State, study_id: Str) -> Balance {
  claim is_usable_data(result, db, study_id)

  ids = plan.active_tasks(db, study_id)
  (counted, sessions) = usable.tally_of(db, study_id)
  Balance {
    sessions,
    rows: ids.map(id => TaskCounts {
      task: tasks.label(db, study_id, id),
      positions: List.filled_by(ids.size, position => Cell { sessions: counted.at(id, position) }),
      follows: ids.map(previous => Cell { sessions: counted.after(id, previous) }),
    }),
    position_evenness: none,
    follow_evenness: none,
  }
}

spec fn is_usable_data(shown: Balance, db: State, study_id: Str) -> Bool {
  shown.sessions == usable.ended_sessions(db, study_id).size
    and shown.rows.map(row => row.task.id) == plan.active_tasks(db, study_id)
    and every row in shown.rows {
      row.positions.size == shown.rows.size
        and row.follows.size == shown.rows.size
        and every i, column in shown.rows {
          row.positions[i].sessions == usable.done_at(db, study_id, row.task.id, i)
            and row.follows[i].sessions
              == usable.done_after(db, study_id, row.task.id, column.task.id)
        }
    }
}

// There's a row for each task that's in the study, and each count is of the saved orders' sessions.
spec fn is_right(shown: Balance, db: State, study_id: Str, weighting: Weighting) -> Bool {
  shown.sessions == plan.saved_orders(db, study_id).sum(row => plan.weight(row.1, weighting))
    and shown.rows.map(row => row.task.id) == plan.active_tasks(db, study_id)
    and every row in shown.rows {
      row.positions.size == shown.rows.size
        and row.follows.size == shown.rows.size
        and every i, column in shown.rows {
          row.positions[i].sessions == plan.sessions_at(db, study_id, weighting, row.task.id, i)
            and row.follows[i].sessions
              == plan.sessions_after(db, study_id, weighting, row.task.id, column.task.id)
        }
    }
}

fn task_counts(task: TaskLabel, ids: [TaskId], counted: Tally, limits: Precedence) -> TaskCounts {
  TaskCounts {
    positions: List.filled_by(ids.size, position => Cell {
      sessions: counted.at(task.id, position),
      is_ruled_out: not limits.can_take(task.id, position, ids),
    }),
    follows: ids.map(previous => Cell {
      sessions: counted.after(task.id, previous),
      is_ruled_out: not limits.can_follow(task.id, previous, ids),
    }),
    task,
  }
}
