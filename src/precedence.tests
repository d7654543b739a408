pub type FewTasks = Int where 0 <= it < 4

// Makes restrictions among four tasks from generated pairs.
pub fn restrictions_from(pairs: [(FewTasks, FewTasks)]) -> List<Restriction> {
  pairs.filter(pair => pair.0 != pair.1).map(pair => Restriction { task: pair.0, barred: pair.1 })
}

// All 24 sequences of four tasks.
pub fn every_sequence() -> List<List<TaskId>> {
  var sequences = List<List<TaskId>>()
  for code in 0..256 {
    sequence: List<TaskId> = [code % 4, code / 4 % 4, code / 16 % 4, code / 64]
    if Set.of(sequence).size == 4 { sequences.push(sequence) }
  }

  sequences
}

test "a barred task breaks a restriction from anywhere earlier" {
  restriction = Restriction { task: 0, barred: 1 }
  expect restriction.is_broken_by([1, 0]) and restriction.is_broken_by([1, 2, 3, 0])
  expect not restriction.is_broken_by([0, 1]) and not restriction.is_broken_by([2, 0, 3, 1])
  expect not restriction.is_broken_by([1, 2]) and not restriction.is_broken_by([])
}

test "restrictions contradict each other just when no sequence keeps them all" (
  pairs: List<(FewTasks, FewTasks)>,
) {
  restrictions = restrictions_from(pairs[..min(pairs.size, 5)])
  precedence = Precedence(restrictions)
  is_possible =
    every_sequence().any(sequence => not restrictions.any(it => it.is_broken_by(sequence)))
  expect restrictions.any(it => precedence.contradicts(it)) == not is_possible
}

test "only the restrictions in a circle are blamed for it" {
  restrictions = restrictions_from([(0, 1), (1, 2), (2, 0), (2, 3)])
  precedence = Precedence(restrictions)
  expect restrictions.map(it => precedence.contradicts(it)) == [true, true, true, false]
}

test "a position or a neighbor is ruled out just when no sequence can have it" (
  pairs: List<(FewTasks, FewTasks)>,
) {
  restrictions = restrictions_from(pairs[..min(pairs.size, 4)])
  allowed =
    every_sequence().filter(sequence => not restrictions.any(it => it.is_broken_by(sequence)))
  if allowed.is_empty() { return }
  limits = Precedence.without_contradictions(restrictions)
  for task in 0..4 {
    for other in 0..4 {
      expect limits.can_take(task, other, [0, 1, 2, 3]) == allowed.any(it => it[other] == task)
      expect limits.can_follow(task, other, [0, 1, 2, 3])
        == allowed.any(it => [1, 2, 3].any(i => it[i] == task and it[i - 1] == other))
    }
  }
}
