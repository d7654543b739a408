import ./precedence { FewTasks, restrictions_from }
import ./tally { FewSessions, orders_from, Pick }

// Writes out every session, and adds up the squares of each grid's counts.
fn unevenness(orders: [WeightedOrder]) -> (Int, Int) {
  var positions = Map<(Int, Int), Int>(), pairs = Map<(Int, Int), Int>()
  for sequence in orders.flat_map(it => List.filled(it.sessions, it.sequence)) {
    for i, task in sequence {
      positions.get_or_insert((task, i), 0) += 1
      if i > 0 { pairs.get_or_insert((task, sequence[i - 1]), 0) += 1 }
    }
  }

  (positions.values().sum(n => n * n), pairs.values().sum(n => n * n))
}

// Makes a swap the slow way. Returns the unevenness then, or none if it breaks another restriction.
fn try_swap(orders: [WeightedOrder], swap: Swap, restrictions: [Restriction]) -> (Int, Int)? {
  var changed = orders.list()
  changed[swap.order].sequence.swap(swap.first, swap.second)
  (was, now) = (orders[swap.order].sequence, changed[swap.order].sequence)
  for it in restrictions {
    was_kept = (try was.find(it.task)) < (try was.find(it.barred))
    if was_kept and (try now.find(it.task)) > (try now.find(it.barred)) { return none }
  }

  unevenness(changed)
}

test "the suggestion is as good as the best that's found by trying every swap" (
  draft_picks: List<(Pick, FewSessions)>,
  used_picks: List<(Pick, FewSessions)>,
  pairs: List<(FewTasks, FewTasks)>,
) {
  drafts = orders_from(draft_picks[..min(draft_picks.size, 5)])
  orders = drafts + orders_from(used_picks[..min(used_picks.size, 3)])
  restrictions = restrictions_from(pairs[..min(pairs.size, 3)])

  var outcomes = List<(Int, Int)>()
  for order in 0..drafts.size {
    for second in 0..4 {
      for first in 0..second {
        outcome = try_swap(orders, Swap { order, first, second }, restrictions) else continue
        if outcome.0 < unevenness(orders).0 { outcomes.push(outcome) }
      }
    }
  }

  match best_swap(Tally.of(orders), drafts, restrictions) {
    some(swap) =>
      expect try_swap(orders, swap, restrictions) == outcomes.min() and not outcomes.is_empty()
    none => expect outcomes.is_empty()
  }
}

test "an order with many sessions isn't swapped if that would overshoot" {
  heavy = WeightedOrder { sequence: [0, 1], sessions: 10 }
  light = WeightedOrder { sequence: [0, 1], sessions: 1 }
  opposite = WeightedOrder { sequence: [1, 0], sessions: 8 }
  counted = Tally.of([heavy, light, opposite])
  expect best_swap(counted, [heavy], []) is none
  expect best_swap(counted, [heavy, light], []) == Swap { order: 1, first: 0, second: 1 }
}
