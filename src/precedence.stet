// What a restriction means for a sequence of tasks, and what several of them mean together.
import ../share/letters { max_tasks, TaskId }

// `barred` mustn't come anywhere before `task`.
pub data Restriction { task: TaskId, barred: TaskId }

pub fn Restriction.is_broken_by(self, sequence: [TaskId]) -> Bool {
  claim result == any later in 0..sequence.size {
    any earlier in 0..later { sequence[earlier] == @barred and sequence[later] == @task }
  }

  first_barred = sequence.find(@barred) else return false
  sequence[first_barred + 1..].has(@task)
}

// Which tasks have to come before which, directly or through a chain of restrictions.
pub type Precedence { leads: [[Bool; max_tasks]; max_tasks] }

pub fn Precedence.new(restrictions: [Restriction]) -> Precedence {
  var leads = [[false; max_tasks]; max_tasks]
  for restriction in restrictions { leads[restriction.task][restriction.barred] = true }

  // This is Warshall's algorithm.
  for middle in 0..max_tasks {
    for first in 0..max_tasks {
      if not leads[first][middle] { continue }
      for last in 0..max_tasks {
        if leads[middle][last] { leads[first][last] = true }
      }
    }
  }

  Precedence { leads }
}

pub fn Precedence.must_precede(self, first: TaskId, second: TaskId) -> Bool {
  @leads[first][second]
}

// Whether the restriction is part of a circle, so that no order can keep it along with the others.
pub fn Precedence.contradicts(self, restriction: Restriction) -> Bool {
  @must_precede(restriction.barred, restriction.task)
}

// Leaves out the restrictions that are in a circle, so that some sequence keeps all the rest.
pub fn Precedence.without_contradictions(restrictions: [Restriction]) -> Precedence {
  all = Precedence(restrictions)
  Precedence(restrictions.filter(restriction => not all.contradicts(restriction)))
}

// Whether some sequence of `tasks` that keeps the restrictions has `task` at this position.
pub fn Precedence.can_take(self, task: TaskId, position: Int, tasks: [TaskId]) -> Bool {
  ahead = tasks.count(other => @must_precede(other, task))
  behind = tasks.count(other => @must_precede(task, other))
  ahead <= position < tasks.size - behind
}

// Whether some such sequence has `task` directly after `previous`.
pub fn Precedence.can_follow(self, task: TaskId, previous: TaskId, tasks: [TaskId]) -> Bool {
  task != previous
    and not @must_precede(task, previous)
    and not tasks.any(between => @must_precede(previous, between) and @must_precede(between, task))
}
