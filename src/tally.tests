import ./precedence { every_sequence }

pub type Pick = Int where 0 <= it < 24
pub type FewSessions = Int where 0 <= it <= 6

// Makes orders of four tasks from generated numbers.
pub fn orders_from(picks: [(Pick, FewSessions)]) -> List<WeightedOrder> {
  sequences = every_sequence()
  picks.map(pick => WeightedOrder { sequence: sequences[pick.0], sessions: pick.1 })
}

fn order(sequence: List<TaskId>, sessions: Size) -> WeightedOrder {
  WeightedOrder { sequence, sessions }
}

test "the counts are those of writing out every session" (picks: List<(Pick, FewSessions)>) {
  orders = orders_from(picks)
  sessions = orders.flat_map(it => List.filled(it.sessions, it.sequence))
  tally = Tally.of(orders)
  for task in 0..4 {
    for other in 0..4 {
      expect tally.at(task, other) == sessions.count(it => it[other] == task)
      expect tally.after(task, other)
        == sessions.count(it => (it.find(task) else 9) - 1 == (it.find(other) else 9))
    }
  }
}

test "evenness runs from one order for everyone to a balanced square" {
  same = Tally.of([order([0, 1, 2], 9)])
  expect same.position_evenness(3) == 0 and same.follow_evenness(3) == 0

  // A plain rotation evens out the positions, but uses only half of the pairs, so V is √½.
  rotation = Tally.of([order([0, 1, 2], 2), order([1, 2, 0], 2), order([2, 0, 1], 2)])
  expect rotation.position_evenness(3) == 100 and rotation.follow_evenness(3) == 29

  // For two tasks, V is (3 - 1) / (3 + 1).
  expect Tally.of([order([0, 1], 3), order([1, 0], 1)]).position_evenness(2) == 50
  expect Tally.of([order([0, 1], 999), order([1, 0], 998)]).position_evenness(2) == 99
}

test "there's no evenness without sessions, or without two tasks" {
  expect Tally.of([order([0, 1], 0)]).position_evenness(2) is none
  alone = Tally.of([order([0], 5)])
  expect alone.position_evenness(1) is none and alone.follow_evenness(1) is none
}

test "the largest study's evenness doesn't overflow" {
  sequence: List<TaskId> = List.filled_by(max_tasks, i => TaskId(i))
  tally = Tally.of(List.filled(60, order(sequence, 999)))
  expect tally.position_evenness(max_tasks) == 0 and tally.follow_evenness(max_tasks) == 0
}
