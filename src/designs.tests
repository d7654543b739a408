import ./precedence { Restriction }
import ./state
import ./tally { WeightedOrder }

fn first_tasks(count: Size) -> List<TaskId> { List.filled_by(count, i => TaskId(i)) }

fn tally_of(sequences: [List<TaskId>], sessions: Size = 1) -> Tally {
  Tally.of(sequences.map(sequence => WeightedOrder { sequence, sessions }))
}

test "with no restrictions, a full set is perfectly even both ways" {
  set_time_limit(2m)
  size = each(2, 3, 4, 5, 6, 7, 12)
  counted =
    tally_of(build(first_tasks(size), Precedence([]), tally_of([]), balanced_count(size), 3))
  expect counted.position_evenness(size) == 100 and counted.follow_evenness(size) == 100
}

type FewTasks = Int where 2 <= it <= 5

test "a full set that's added to an even one is itself even, whatever is planned for either" (
  size: FewTasks,
  earlier: state.Planned,
  sessions: state.Planned,
) {
  set_time_limit(2m)
  (tasks, count) = (first_tasks(size), balanced_count(size))
  existing = tally_of(build(tasks, Precedence([]), tally_of([]), count, 1), sessions: earlier)
  added = tally_of(build(tasks, Precedence([]), existing, count, sessions))
  expect added.position_evenness(size) == 100 and added.follow_evenness(size) == 100
}

test "a new order fills the gap that the others leave" {
  existing = tally_of([[0, 1, 2], [1, 2, 0]], sessions: 4)
  expect build([0, 1, 2], Precedence([]), existing, 1, 4) == [[2, 0, 1]]
}

type SixTasks = Int where 0 <= it < 6
type FewOrders = Int where 1 <= it <= 3

test "each order has every task once, and keeps every restriction that isn't in a circle" (
  pairs: List<(SixTasks, SixTasks)>,
  count: FewOrders,
) {
  set_time_limit(2m)
  restrictions = pairs[..min(pairs.size, 6)]
    .filter(pair => pair.0 != pair.1)
    .map(pair => Restriction { task: pair.0, barred: pair.1 })
  (all, limits) = (Precedence(restrictions), Precedence.without_contradictions(restrictions))
  sequences = build(first_tasks(6), limits, tally_of([]), count, 1)
  expect sequences.size == count
  for sequence in sequences {
    expect sequence.sorted() == first_tasks(6)
    expect restrictions.all(it => all.contradicts(it) or not it.is_broken_by(sequence))
  }
}

test "around a restriction, the free tasks still take every position equally" {
  limits = Precedence([Restriction { task: 0, barred: 1 }])
  counted = tally_of(build(first_tasks(4), limits, tally_of([]), 4, each(0, 1, 999)))
  for position in 0..4 {
    expect counted.at(2, position) == 1 and counted.at(3, position) == 1
  }
}
