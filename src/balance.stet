// How fairly a study's orders treat each task.
import server/backend { User }
import ../share/letters { TaskId }
import ./access
import ./plan
import ./precedence { Precedence }
import ./state { State }
import ./tally { Tally }
import ./tasks { TaskLabel }

pub type Basis = plan.Basis

// A cell is ruled out if no order can put a session in it and keep the restrictions.
pub data Cell { sessions: Int, is_ruled_out: Bool }

// `positions` begins with the first. `follows` has a cell for each of the rows' tasks, in order.
pub data TaskCounts { task: TaskLabel, positions: List<Cell>, follows: List<Cell> }

pub data Balance {
  sessions: Int,
  rows: List<TaskCounts>,
  position_evenness: Int?,
  follow_evenness: Int?,
}

export query counts(_user: User, db: State, study_id: Text, basis: Basis) -> Balance {
  _ = access.study(db, study_id)
  ids = plan.active_tasks(db, study_id)
  orders = plan.weighted_orders(db, study_id, basis)
  counted = Tally.of(orders)
  limits = plan.limits(db, study_id)
  Balance {
    sessions: orders.sum(order => order.sessions),
    rows: ids.map(id => task_counts(tasks.label(db, study_id, id), ids, counted, limits)),
    position_evenness: counted.position_evenness(ids.size),
    follow_evenness: counted.follow_evenness(ids.size),
  }
}

fn task_counts(task: TaskLabel, ids: [TaskId], counted: Tally, limits: Precedence) -> TaskCounts {
  TaskCounts {
    positions: List.filled_by(ids.size, position => Cell {
      sessions: counted.at(task.id, position),
      is_ruled_out: not limits.can_take(task.id, position, ids),
    }),
    follows: ids.map(previous => Cell {
      sessions: counted.after(task.id, previous),
      is_ruled_out: not limits.can_follow(task.id, previous, ids),
    }),
    task,
  }
}
