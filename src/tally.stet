// Counts how often every task takes each position and follows each other task.
import ../share/letters { max_tasks, TaskId }
import ../share/marks { Marks }

// An order, and the number of sessions that it counts for.
pub data WeightedOrder { sequence: List<TaskId>, sessions: Size } where sequence.size <= max_tasks

// The tasks that one volunteer met, in turn, and how each went.
pub data Sitting { met: List<TaskId>, marks: Marks } where met.size <= max_tasks

type Counts = [[Int; max_tasks]; max_tasks]

pub type Tally {
  positions: Counts = [[0; max_tasks]; max_tasks],  // by task, and then by position from 0
  follows: Counts = [[0; max_tasks]; max_tasks],  // by task, and then by the one directly before it
}

pub fn Tally.at(self, task: TaskId, position: Int) -> Int { @positions[task][position] }

pub spec fn Tally.count_at(self, task: Int, position: Int) -> Int { @positions[task][position] }

pub fn Tally.after(self, task: TaskId, previous: TaskId) -> Int { @follows[task][previous] }

pub fn Tally.of(orders: [WeightedOrder]) -> Tally {
  claim result.counts(orders)

  var tally = Tally {}
  for done, order in orders {
    // The tally is right for the orders so far.
    invariant tally.counts(orders[..done])

    tally.add(order.sequence, order.sessions)
  }

  tally
}

// What it means for a tally to be right.
spec fn Tally.counts(self, orders: [WeightedOrder]) -> Bool {
  every task: TaskId {
    every other: TaskId {
      @positions[task][other]
          == orders.sum(it => sessions_at(it.sequence, it.sequence.size, it.sessions, task, other))
        and @follows[task][other] == orders.sum(
          it => sessions_after(it.sequence, it.sequence.size, it.sessions, task, other)
        )
    }
  }
}

// These two look at the first `size` tasks of the sequence.
spec fn sessions_at(
  sequence: [TaskId],
  size: Int,
  sessions: Int,
  task: TaskId,
  position: Int,
) -> Int {
  if position < size and sequence.get(position) == task { sessions } else { 0 }
}

pub spec fn sessions_after(
  sequence: [TaskId],
  size: Int,
  sessions: Int,
  task: TaskId,
  previous: TaskId,
) -> Int {
  range_list(0, size).sum(i => if sequence.get(i) == task and sequence.get(i - 1) == previous {
    sessions
  } else {
    0
  })
}

// A negative number of sessions takes an order out again.
pub fn Tally.add(edit self, sequence: [TaskId], sessions: Int) {
  require sequence.size <= max_tasks
  claim @has_added(old self, sequence, sequence.size, sessions)

  for position, task in sequence {
    // Just the tasks before this position have been counted.
    invariant @has_added(old self, sequence, position, sessions)

    @positions[task][position] += sessions
    if position > 0 { @follows[task][sequence[position - 1]] += sessions }
  }
}

spec fn Tally.has_added(self, before: Tally, sequence: [TaskId], size: Int, sessions: Int) -> Bool {
  every task: TaskId {
    every other: TaskId {
      @positions[task][other]
          == before.positions[task][other] + sessions_at(sequence, size, sessions, task, other)
        and @follows[task][other]
          == before.follows[task][other] + sessions_after(sequence, size, sessions, task, other)
    }
  }
}

// A task that failed isn't counted, but it takes up a position, and the next one follows it.
pub fn Tally.of_done(sittings: [Sitting]) -> Tally {
  claim result.counts_done(sittings)

  var tally = Tally {}
  for done, sitting in sittings {
    invariant tally.counts_done(sittings[..done])

    tally.add_done(sitting)
  }

  tally
}

spec fn Tally.counts_done(self, sittings: [Sitting]) -> Bool {
  every task: TaskId {
    every other: TaskId {
      @positions[task][other]
          == sittings.sum(it => sessions_at(it.met, it.met.size, it.weight(task), task, other))
        and @follows[task][other]
          == sittings.sum(it => sessions_after(it.met, it.met.size, it.weight(task), task, other))
    }
  }
}

spec fn Sitting.weight(self, task: TaskId) -> Int {
  if @marks[task] == :done { 1 } else { 0 }
}

spec fn Tally.has_added_done(self, before: Tally, sitting: Sitting, size: Int) -> Bool {
  every task: TaskId {
    every other: TaskId {
      @positions[task][other]
          == before.positions[task][other]
            + sessions_at(sitting.met, size, sitting.weight(task), task, other)
        and @follows[task][other]
          == before.follows[task][other]
            + sessions_after(sitting.met, size, sitting.weight(task), task, other)
    }
  }
}

fn Tally.add_done(edit self, sitting: Sitting) {
  claim @has_added_done(old self, sitting, sitting.met.size)

  for position, task in sitting.met {
    invariant @has_added_done(old self, sitting, position)

    if sitting.marks[task] != :done { continue }
    @positions[task][position] += 1
    if position > 0 { @follows[task][sitting.met[position - 1]] += 1 }
  }
}

// How often the counted sessions already have this sequence's tasks in the same positions.
pub fn Tally.shared_positions(self, sequence: [TaskId]) -> Int {
  var shared_count = 0
  for position, task in sequence { shared_count += @at(task, position) }
  shared_count
}

// How often they already have the same tasks directly after one another.
pub fn Tally.shared_neighbors(self, sequence: [TaskId]) -> Int {
  var shared_count = 0
  for position in 1..sequence.size {
    shared_count += @after(sequence[position], sequence[position - 1])
  }

  shared_count
}

// These two give a percentage, or none if there's nothing to measure. Each order has to have all
// `task_count` tasks.
pub fn Tally.position_evenness(self, task_count: Int) -> Int? {
  evenness(@positions, cells: task_count * task_count, cells_per_order: task_count)
}

pub fn Tally.follow_evenness(self, task_count: Int) -> Int? {
  evenness(@follows, cells: task_count * (task_count - 1), cells_per_order: task_count - 1)
}

// This is 1 - V, where V is Cramér's for the positions, and is scaled in the same way for the
// pairs. It's 0 if every session has the same order, and is rounded down so that it's only 100 if
// every count is equal.
fn evenness(counts: Counts, cells: Int, cells_per_order: Int) -> Int? {
  total = counts.sum(row => row.sum())
  if total == 0 or cells <= cells_per_order { return none }
  squares = counts.sum(row => row.sum(count => count * count))

  // V² is spread / worst_spread. Comparing whole numbers keeps an exact 50% from showing as 49%.
  spread = i128(squares * cells - total * total) * cells_per_order
  worst_spread = i128(total * total) * (cells - cells_per_order)
  for percent in reverse 1..=100 {
    if spread * 100 * 100 <= worst_spread * (100 - percent) * (100 - percent) { return percent }
  }

  0
}
