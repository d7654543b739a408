// What unevenness is, and why a swap's effect on it can be worked out from just four counts. None
// of this runs.
import ../share/letters { max_tasks, TaskId }

// `count` gives the number of sessions that have a task at a position.
pub spec fn sum_of_squares(count: fn(Int, Int) -> Int) -> Int {
  range_list(0, max_tasks).sum(task => row_squares(count, task))
}

spec fn row_squares(count: fn(Int, Int) -> Int, task: Int) -> Int {
  range_list(0, max_tasks).sum(position => square(count(task, position)))
}

spec fn square(number: Int) -> Int { number * number }

// What an order adds to one count.
pub spec fn share(sequence: [TaskId], sessions: Int, task: Int, position: Int) -> Int {
  if 0 <= position < sequence.size and sequence[position] == task { sessions } else { 0 }
}

// How much less two squares add up to, once `sessions` have moved from one count to the other.
pub spec fn move_gain(from: Int, to: Int, sessions: Int) -> Int {
  square(from) + square(to) - square(from - sessions) - square(to + sessions)
}

pub spec fn swap_gain(
  count: fn(Int, Int) -> Int,
  sequence: [TaskId],
  sessions: Int,
  first: Int,
  second: Int,
) -> Int {
  (earlier, later) = (sequence[first], sequence[second])
  if earlier == later { return 0 }
  move_gain(count(earlier, first), count(earlier, second), sessions)
    + move_gain(count(later, second), count(later, first), sessions)
}

pub proof fn gain_is_the_fall(
  before: fn(Int, Int) -> Int,
  after: fn(Int, Int) -> Int,
  sequence: [TaskId],
  sessions: Int,
  first: Int,
  second: Int,
) {
  require 0 <= first < second < sequence.size <= max_tasks
  require every task in 0..max_tasks {
    every position in 0..max_tasks {
      after(task, position)
        == before(task, position)
          - share(sequence, sessions, task, position)
          + share(sequence.swapped(first, second), sessions, task, position)
    }
  }

  claim sum_of_squares(before) - sum_of_squares(after)
    == swap_gain(before, sequence, sessions, first, second)

  prove every task in 0..max_tasks {
    row_squares(before, task) - row_squares(after, task)
      == square(before(task, first))
        + square(before(task, second))
        - square(after(task, first))
        - square(after(task, second))
  } by {
    differ_at_two(
      max_tasks,
      it => square(before(task, it)),
      it => square(after(task, it)),
      first,
      second,
    )
  }

  differ_at_two(
    max_tasks,
    it => row_squares(before, it),
    it => row_squares(after, it),
    sequence[first],
    sequence[second],
  )
}

pub proof fn same_counts(one: fn(Int, Int) -> Int, other: fn(Int, Int) -> Int) {
  require every task in 0..max_tasks {
    every position in 0..max_tasks { one(task, position) == other(task, position) }
  }

  claim sum_of_squares(one) == sum_of_squares(other)
}

// Two sums whose terms differ in at most two places differ by just that much.
proof fn differ_at_two(size: Int, f: fn(Int) -> Int, g: fn(Int) -> Int, one: Int, other: Int) {
  require size >= 0 and one >= 0 and other >= 0
  require every i in 0..size { i == one or i == other or f(i) == g(i) }
  claim range_list(0, size).sum(f) - range_list(0, size).sum(g)
    == (if one < size { f(one) - g(one) } else { 0 })
      + (if other < size and other != one { f(other) - g(other) } else { 0 })

  if size > 0 { differ_at_two(size - 1, f, g, one, other) }
}
